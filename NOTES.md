# Notes

## Open questions
- **Should a conversation that's always refused keep its turn?** Here it does, as the ticket says.
  So it takes its translator's room in every batch, and a later one that doesn't fit beside it waits
  until it's reworded or removed. So does a line that a later one shares with it.
- **What if a conversation is already in a second, shared order when its first is refused?** Here
  that order is still sent, since a saved order is final and the portal may have it (rule 4). If the
  portal takes it, the conversation is no longer ordered alone.

## Rules that must always hold
1. A translation of outdated text is never published as current.
2. Every published translation has something visible, has exactly its source's placeholders, nested
   ones included, and fits its length limit. Rules 1 to 3 hold for reviewers' corrections too, and
   rules 1, 2 and 11 for a line's own text.
3. Earlier work is reused automatically only when the text, speaker and context all match.
4. We don't pay twice: a line that's edited back isn't ordered again, and neither is one whose
   order met a crash or a lost reply.
5. No translator is given more words than they have room for.
6. A conversation's lines are ordered together, and only once its writers have left it alone.
7. A delivery is never sent back for a limit that the writers lifted from its line while that line
   had its source. An edit counts from the scan that sees it.
8. Raising or removing a limit never has a line ordered again.
9. A line that's reworded while on order, and edited back with the limit that it last had, isn't
   ordered twice. A line that got its source or id only after the order was made counts only while
   it has that source.
10. A conversation never goes to a translator who's passed over for it while another could ever take
    it, unless the first still has part of it on order.
11. A text that's marked wrong is never published for that source and language, from the scan that
    sees the mark until the mark is removed.
12. No new order is made for a line whose correction can be published.
13. A line with a letter or a number outside its placeholders only ever shows what a translator or a
    reviewer gave.
14. No new order is made for a line that's published as it is.
15. The dialogue folder going out of reach never removes a published file.
16. Whatever the saved data knows, no translation stays published for a conversation that's removed
    or unreadable, while the dialogue folder can be listed.
17. A conversation that's to be ordered alone never shares a new order.

## Other rules
- Writers save JSON files in a folder, and translators are behind one HTTP portal. The files and the
  calls are as README.md gives them.
- Text, speaker and context match only byte for byte. Earlier work is published at once, without
  waiting for the conversation to settle.
- A line's context is the writer's note on it alone, and not its conversation or its neighbors. So
  two lines with the same speaker and text, and no note, share a translation.
- A line is ordered again in two cases: the portal canceled or refused its order, or none of its
  translations and corrections is unmarked and passes the checks now. One that was accepted, and no
  longer passes, is withdrawn. In neither case is a line ordered if it can be published as it is.
- Setting the machine's clock while the worker runs never shortens a conversation's wait. Setting it
  back may start the wait again. Due dates and reminders go by that clock, and a due date doesn't
  move when it's set.
- A reminder names the items that haven't been delivered, or have been sent back. None is sent if
  there are none, or while the portal can't show the order.
- An overdue order is never moved to someone else, since both might charge. Cancel it in the portal.
- An order is final once it's saved, even if its lines are edited before the portal can be reached.
  A good translation of outdated text is kept, and a faulty one is still sent back.
- Only an item's latest attempt counts, and any that follow an accepted one are ignored.
- An attempt is checked afresh until the portal confirms its rejection. So if that reply is lost,
  and the limit is then raised, it may be accepted after all.
- An attempt that has been sent back stays so, even if its limit is raised. The translator delivers
  a higher one on the same order, whose document still shows the limit that was ordered.
- A line that several conversations share is ordered with the first of them, and with the tightest
  of their limits. It's released only from the conversation that it was ordered with.
- A delivery has to fit the current limit of every line that has its speaker, text and context. A
  line that had them when the order was made, and no longer does, holds it to the last limit that it
  was seen to have with them, if any. Where older saved data doesn't say, the ordered limit stands.
  A line is known by its conversation and id. A rejection names the tightest limit that counts.
- In an order that was saved without each line's limit, the ordered limit is the ordered line's.
- Length is in the characters that a player sees, with a placeholder counted as it's written.
  Placeholders may change places. Braces have no escape, and a stray one counts as a placeholder.
- Words are what spaces separate. A line takes up its translator's room until it's accepted or
  released, even if it has nothing to translate.
- A line with nothing to translate shows null, and is ordered, if its own text is over its limit or
  marked wrong.
- The conversation that settled first goes first, to whoever has the most room. If it doesn't fit
  yet, that translator gets no later one meanwhile.
- While part of a conversation is with a translator, the rest waits for them, unless it's more than
  their whole capacity or they no longer offer the language. That holds even if they're passed over.
- When an order is refused or canceled, its translator is passed over, in that language, for each
  conversation that had a line released. Of those who offer the language and whose whole capacity
  could take what it needs, only one who isn't passed over may have it, and it waits for their room.
- A conversation starts afresh in a language, with nobody passed over, when a batch finds that all
  of those are passed over, or once it has nothing on order or left to order. A file that can't be
  read counts with the lines that it last had.
- Each conversation in a refused order is next ordered alone in that language. That lasts until the
  portal takes an order for it there, or it has nothing on order or left to order there. It survives
  a restart, and goes on when its translators get another chance. A cancellation has nothing ordered
  alone. The other conversations of a batch still share orders.
- The log names a refused order's language and conversations.
- A conversation that's too large for everyone is held and logged, until someone raises a capacity
  or splits it.
- An order has at most 50 conversations, and a larger batch is several orders.
- A line gets up to three hints, which share at least half of the two lines' words.
- A text is blank if it has only white space, control characters and Unicode's default ignorable
  characters. A blank translation is sent back, and a writer's blank line is left out.
- Hidden files, and those not named NAME.json, are ignored.
- If a conversation's file is removed or can't be read, its published files are removed. An unknown
  field or a repeated id makes a file unreadable. Its translations come back free once it's mended.
  Meanwhile, a delivery that's too long for a limit that the file had when it was last read isn't
  accepted yet. Nor is one sent back for a limit from that file, unless another line with its source
  has that limit now. Its line stays on order until the file is mended or removed, even if the order
  is canceled.
- A file has the form of a published file if it has at least one line, and no field that the worker
  doesn't write. One that can't be read is left and logged. The form isn't asked of a conversation
  that the saved data knows, since the worker wrote the files that have its name.
- If an edit can't be saved, its conversation's published files are removed until the next start.
- While the dialogue folder can't be listed, no order is made, and published files stay as they are,
  but for reviews. An order with a new delivery waits then, as it does after a start until the edits
  have been read. Translations also stay if the disk hangs, which stops the whole worker until it
  answers, with nothing logged.
- If the dialogue folder goes out of reach during a scan, no conversation counts as changed or
  removed for that. An edit that the scan had already read is still published. A folder that's
  empty is in reach, so all of its conversations count as removed.
- A translator who's taken off the list still finishes their orders, and their language's files are
  still kept current.

### Reviews
- A review applies, in its language, to every line with exactly its source. It counts from the scan
  that sees it, and doesn't restart a conversation's wait.
- Reviews count while the dialogue folder can't be listed, for the lines as they were last read, in
  the published files that are there.
- A line shows the first of these that's unmarked and passes its checks: the corrections, from the
  last file and its last entry backward; the accepted translations that were never marked, oldest
  first; those that once were, oldest first; and then its own text, if it has nothing to translate.
- Files sort by the bytes of their whole names, so `a.json` comes after `a-2.json`.
- A correction that a line can't have is logged with the reasons, once for that line in each run. A
  mark that's repeated is one reason there, but rejections and `revise` list it each time.
- An order that's saved runs its course, whatever the reviews say later, and its delivery is kept.
  A draft waits for the next batch if its language's reviews change before it's saved.
- A delivery of a marked text is sent back with a reason for each mark, after any other reasons. An
  empty comment is no comment.
- A mark that's removed before its text is first accepted doesn't lower that text's rank.
- A source's hint is its winning correction, or else its latest accepted translation, leaving out
  any that's marked, blank or has the wrong placeholders. Length limits don't count there, and a
  translation that was once marked doesn't rank last.
- Bad JSON, an unknown field or an incomplete entry makes a review unreadable. That's logged, what
  it last said stands, and nothing is ordered in its language until it's mended or removed. The same
  goes for a language's folder that can't be listed, and for every language if the reviews' folder
  is missing or can't be listed. Deliveries are still judged, and held work keeps nobody's room.
- A language with no folder has no reviews. Hidden files, those not named NAME.json and languages
  that aren't published are ignored.
- After a start, no order is made and no delivery judged before the first look at the reviews.
  Without `--reviews`, what was last read stands, and no order is held.
- If a new mark can't be saved, its language's published files that have its source are removed
  until the next start.
