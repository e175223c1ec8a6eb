# Notes

## Rules that must always hold
1. A translation of outdated text is never published as current.
2. Every published text has something visible, has exactly its source's placeholders, nested ones
   included, and fits its length limit. Rules 1 to 3 hold for reviewers' corrections too, and rules
   1, 2 and 9 for a line's own text.
3. Earlier work is reused automatically only when the text, speaker and context all match.
4. We don't pay twice. A line isn't ordered again because its order met a crash or a lost reply,
   because its limit was raised or removed, or because it was edited back. If it was reworded while
   on order, that holds when it comes back with the limit that it last had, but a line that got its
   source or id only after the order was made counts only while it has that source.
5. No translator is given more words than they have room for.
6. A conversation's lines are ordered together, and only once its writers have left it alone.
7. A delivery is never sent back for a limit that the writers lifted from its line while that line
   had its source. An edit counts from the scan that sees it. README.md's known limits have the one
   exception, for a batch that's being drafted.
8. A conversation never goes to a translator who's passed over for it while another could ever take
   it, unless the first still has part of it on order.
9. A text that's marked wrong is never published for that source and language, from the scan that
   sees the mark until the mark is removed. README.md's known limits say how a stop can delay that.
10. No new order is made for a line whose correction or own text can be published.
11. A line with a letter or a number outside its placeholders only ever shows what a translator or a
    reviewer gave.
12. While the dialogue folder can be listed, no translation stays published for a conversation
    that's removed or unreadable, whatever the saved data knows. The folder going out of reach never
    removes a published file.
13. A conversation that's to be ordered alone never shares a new order.

## Other rules

### Lines
- Text, speaker and context match only byte for byte. A line's context is the writer's note on it
  alone, and not its conversation or its neighbors.
- Earlier work is published at once, without waiting for the conversation to settle.
- A line shows the first of these that's unmarked and passes its checks now: the corrections, from
  the last file and its last entry backward; the accepted translations that were never marked,
  oldest first; those that once were, oldest first; and then its own text, if it has nothing to
  translate.
- Length is in the characters that a player sees, with a placeholder counted as it's written.
  Placeholders may change places. Braces have no escape, and a stray one counts as a placeholder.
- A text is blank if it has only white space, control characters and Unicode's default ignorable
  characters. A blank translation is sent back, and a writer's blank line is left out.

### Orders
- A line is ordered again only if it has nothing to show: the portal canceled or refused its order,
  or what it had no longer passes.
- An order is final once it's saved, since the portal may have it. It's still sent, and runs its
  course, if its lines are then edited or reviewed, or if it's shared and one of its conversations
  is then to be ordered alone.
- Words are what spaces separate. A line takes up its translator's room until it's accepted or
  released, even if it has nothing to translate.
- The conversation that settled first goes first, to whoever has the most room. If it doesn't fit
  yet, that translator gets no later one meanwhile.
- While part of a conversation is with a translator, the rest waits for them, unless it's more than
  their whole capacity or they no longer offer the language. That holds even if they're passed over.
- A conversation that's too large for everyone is held and logged, until someone raises a capacity
  or splits it.
- A line that several conversations share is ordered with the first of them, and with the tightest
  of their limits. It's released only from the conversation that it was ordered with.
- An order has at most 50 conversations, and a larger batch is several orders.
- A line gets up to three hints, which share at least half of the two lines' words.
- A source's hint is its winning correction, or else its latest accepted translation, leaving out
  any that's marked, blank or has the wrong placeholders. Length limits don't count there, and a
  translation that was once marked doesn't rank last.
- A translator who's taken off the list still finishes their orders, and their language's files are
  still kept current.

### Deliveries
- Only an item's latest attempt counts, and any that follow an accepted one are ignored.
- A good translation of outdated text is kept, and a faulty one is still sent back.
- A delivery has to fit the current limit of every line that has its source. A line that had the
  source when the order was made, and no longer does, holds it to the last limit that it was seen to
  have with it, if any. Where older saved data doesn't say, the ordered limit stands, as the ordered
  line's. A line is known by its conversation and id. A rejection names the tightest limit.
- An attempt is checked afresh until the portal confirms its rejection, and then stays sent back,
  even if its limit is raised. The translator delivers a higher one on the same order, whose
  document still shows the limit that was ordered.
- While a conversation's file can't be read, a delivery that's too long for a limit that the file
  last had isn't accepted yet. Nor is one sent back for a limit from that file, unless another line
  with its source has that limit now. Its line stays on order until the file is mended or removed,
  even if the order is canceled.

### Refusals and cancellations
- When an order is refused or canceled, its translator is passed over, in that language, for each
  conversation that had a line released. Of those who offer the language and whose whole capacity
  could take what it needs, only one who isn't passed over may have it, and it waits for their room.
  When a batch finds that all of those are passed over, nobody is any longer.
- After a refusal, a conversation is ordered alone in that language until the portal takes an order
  for it there, even a shared one that was already saved. That survives a restart, and goes on when
  its translators get another chance. A cancellation has nothing ordered alone. The other
  conversations of a batch still share orders.
- Both of those end once the conversation has nothing on order or left to order in the language. A
  file that can't be read counts with the lines that it last had.
- A conversation that's always refused keeps its turn. So it takes its translator's room in every
  batch, and a later one that doesn't fit beside it waits until it's reworded or removed. So does a
  line that a later one shares with it.

### Time
- Setting the machine's clock while the worker runs never shortens a conversation's wait. Setting it
  back may start the wait again. Due dates and reminders go by that clock, and a due date doesn't
  move when it's set.
- A reminder names the items that haven't been delivered, or have been sent back. None is sent if
  there are none, or while the portal can't show the order.
- An overdue order is never moved to someone else, since both might charge. Cancel it in the portal.
- After a start, no order is made and no delivery judged before the edits and the reviews have been
  looked at.

### Files and folders
- In the dialogue and the reviews, hidden files and those not named NAME.json are ignored.
- An unknown field or a repeated id makes a conversation's file unreadable. Its translations come
  back free once it's mended.
- While the dialogue folder can't be listed, no batch is begun, and an order with a new delivery
  waits. Published files stay as they are, except that reviews still apply to those that are there,
  for the lines as they were last read. If the folder goes during a scan, no conversation counts as
  changed or removed for that, and an edit that was already read is still published. A folder that's
  empty is in reach, so all of its conversations count as removed.
- A file has the form of a published file if it has at least one line, and no field that the worker
  doesn't write. One that can't be read is left and logged. The form isn't asked of a conversation
  that the saved data knows, since the worker wrote the files that have its name.
- If an edit can't be saved, its conversation's published files are removed until the next start. If
  a new mark can't be, so are its language's published files that have its source.
- A disk that hangs stops the whole worker until it answers. Translations stay, and nothing is
  logged.

### Reviews
- A review counts from the scan that sees it. A draft waits for the next batch if its language's
  reviews change before it's saved.
- Files sort by the bytes of their whole names, so `a.json` comes after `a-2.json`.
- A correction that a line can't have is logged with the reasons, once for that line in each run. A
  mark that's repeated is one reason there, but rejections and `revise` list it each time.
- A delivery of a marked text is sent back with a reason for each mark, after any other reasons. An
  empty comment is no comment.
- A mark that's removed before its text is first accepted doesn't lower that text's rank.
- Bad JSON, an unknown field or an incomplete entry makes a review unreadable. A language's folder
  that can't be listed holds its orders as such a review does, and every language is held if the
  reviews' folder is missing or can't be listed. Deliveries are still judged, and held work keeps
  nobody's room.
- A language with no folder has no reviews, and those in languages that aren't published are
  ignored.
