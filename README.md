# Translation batch dispatcher

A worker that turns writers' edits to game dialogue into translation orders. It waits for each
conversation to settle, reuses exact earlier translations, attaches close ones as hints, and batches
the rest by language within each translator's capacity. It chases overdue orders, and checks what
comes back before it's published or sent back with reasons. Reviewers can correct a translation, mark
one wrong, or bring in those that the studio already owns.

Several tasks run at once: a watcher that follows edits and reviews and publishes, a dispatcher that
makes orders, and a courier for each translator.

## Running it

This uses the files in demo/, and a stand-in portal that "translates" at once.

    stet build
    python3 demo/portal.py 8077 &
    PORTAL_URL=http://127.0.0.1:8077 PORTAL_TOKEN=demo tmp/main \
      --dialogue demo/dialogue --translators demo/translators.json --reviews demo/reviews \
      --published tmp/published --data tmp/data --settle 2s --batch-every 1s --poll-every 1s

Edit demo/dialogue/gate.json, and watch tmp/published/de/gate.json. Edit it back, and nothing is
billed.

In tmp/published/fr/gate.json, the guard's line comes from the review in demo/reviews/fr/gate.json,
and isn't ordered. Change its `right`, and watch the published file follow. Remove the review, and
the line is ordered.

| Option | Default | Meaning |
|-|-|-|
| `--reviews` | none | The reviewers' folder, which can't overlap the dialogue or published folder |
| `--settle` | 15m | How long a conversation has to go unedited before it's ordered |
| `--batch-every` | 10m | How often orders are made |
| `--poll-every` | 30s | How often the portal is called about each order |
| `--turnaround` | 48h | How long a translator has, from when the portal takes the order |
| `--remind-every` | 24h | How often an overdue order is chased |

SIGTERM or Ctrl-C stops it with 0, and it's safe to kill. It exits with 1 if it can't save, 2 for a
bad option or translators' file, and 3 if another worker has the data folder. Back that folder up:
without it, everything would be ordered again.

## Files

**A conversation** is NAME.json in the dialogue folder, as in [the demo](demo/dialogue/gate.json).
Each line has an `id`, a `speaker` and a `text`, and may have a `context` and a `max_length`. A
placeholder is a pair of braces that's inside no other pair, such as `{name}` or `{count:{w}}`. Each
`}` closes the nearest unclosed `{` before it. A placeholder has to come back whole, byte for byte,
so **words inside braces, such as plural forms, can't be translated.**

**A line has nothing to translate** if it has no letter and no number (Unicode's general categories
L and N) outside its placeholders, such as `…`, `?!` or `{name}!`.
- Its own text, byte for byte, is published at once in every language. It isn't ordered, takes no
  translator's room and gives no hint. Orders show it like any other translated line.
- Corrections and accepted translations still come first. An order that already has it runs its
  course, and the delivery is kept.
- If its own text is over its `max_length`, or is marked wrong in a language, that text isn't
  published there, and the line is ordered like any other.

**The translators** are read at startup, from a file like [the demo's](demo/translators.json).
`capacity` is the most words that one may have on order at once.

**A review** is LANGUAGE/NAME.json in the reviewers' folder, under any NAME.

    {"lines": [{"source": {"speaker": "Liv", "text": "Hej", "context": ""},
                "wrong": "Halo", "right": "Hallo", "comment": "Typo"}]}

An entry needs `wrong`, `right` or both, and may omit `context` and `comment`. It applies in that
language to every line with exactly that source, until it's removed.
- `right` is a correction. It's published in preference to translators' work on each line whose
  checks it passes, and that line isn't ordered. If several pass, the last file by name wins, and
  then its last entry.
- `wrong` keeps that exact text from being published, and has a delivery of it sent back. A line
  that's left with no translation is ordered again. If the mark is removed, the translation comes
  back free, but ranks after those that were never marked.

While a review can't be read, what it last said stands, and **nothing is ordered in its language.**
The log says why. Without `--reviews`, what was last read stands, and no order is held.

**A published file** is LANGUAGE/NAME.json. It lists every line, with `null` for one that has no
current translation.

    {"lines": [{"id": "halt", "source": {"speaker": "Vakt", "text": "Halt!", "context": ""},
                "translation": "Stopp!"}]}

The worker looks for edits and reviews every two seconds, and withdraws a translation when it sees
an edit or a mark. It can't while it's stopped, so a game build should compare each `source` with
its own text.

Every file is also read again within a minute. That finds an edit that left the file's size and
times as they were, and mends a published file that something else has changed or removed.

A published file is removed, and that's logged, if its conversation is missing, empty or unreadable.
That holds even if the saved data doesn't know it, as after a backup is restored. Then it takes
seconds after a start, and otherwise about a minute, and **only a NAME.json that has the form above
is removed,** in a language that the worker publishes. Other files, hidden ones, subfolders and
other languages are left alone. None is removed this way while the dialogue folder can't be listed.

## The portal

Each call has PORTAL_TOKEN as its bearer token. ORDER is PORTAL_URL/translators/NAME/orders/ID.
**Any call may be repeated, and the portal has to act on it only once.**

| Call | JSON |
|-|-|
| `PUT ORDER` | Sends the order below. A 422 says that this ID will never be taken, and any other failure is retried |
| `GET ORDER` | Returns all the deliveries so far: `{"deliveries": [{"item": 1, "attempt": 1, "text": "Stopp!"}], "canceled": false}` |
| `POST ORDER/rejections` | Sends `{"rejections": [{"item": 1, "attempt": 1, "reasons": ["…"]}]}`. The translator then delivers a higher attempt |
| `PUT ORDER/reminders/N` | Sends `{"due": "2027-01-10T09:00:00Z", "items": [1]}` |

Attempts count from 1. A delivery that isn't of that form is logged and ignored.

When an order is refused, the log names its language and conversations, and each of those is next
ordered alone there. So one that the portal always refuses doesn't take the others down with it.

An order shows each of its conversations whole. Only the lines with an `item` are to be translated.

    {"language": "de", "words": 2, "turnaround_seconds": 172800, "conversations": [
      {"name": "gate", "lines": [
        {"id": "halt", "source": {…}, "translation": "Stopp!"},
        {"id": "greet", "source": {…}, "max_length": 30, "item": 1,
         "hints": [{"source": {…}, "translation": "Guten Tag", "similarity": 50}]}]}]}

An item whose source has marks also lists them, in file and entry order, as in
`"revise": [{"wrong": "Halo", "comment": "Typo"}]`.

## Known limits

- If the worker is stopped just after a reviewer marks a text wrong, that text can stay published
  until the next start.
- A language's review folder that's briefly missing counts as having no reviews. Its marked texts
  are then published again, and its imported lines may be ordered.
- Subfolders, and reviews that match no line, are ignored with nothing logged.
- A line that's all one placeholder, such as a plural form, is published in Swedish.
- If the portal's status of an order can't be read, as when it isn't UTF-8, the whole order waits.
- While a batch is being drafted, it misses a limit that's lifted from a line which is then
  reworded, so a delivery can be sent back for the old limit. The batch is also still ordered if the
  dialogue folder goes meanwhile.

## What's proved, and what's tested

The proofs are about what the worker decides from its saved data. They take Stet's store and Unicode
tables on trust, and don't say that a step finishes, or how soon. **Noticing and reading edits and
reviews, and then rewriting or removing the right published files, are only tested.** So it isn't
proved that an outdated or marked translation is taken down, or that files stay when the dialogue
folder goes out of reach.

**Proved, about what's published:**
- When a file is written, a line gets a translation exactly if one of these passes the checks and
  isn't marked wrong: a correction, an accepted translation, or its own text if it has nothing to
  translate. They rank in that order. The first two have to be in that language, and for the same
  text, speaker and context. Which of several corrections wins is only tested.
- So a line with a letter or a number outside its placeholders shows only what a reviewer or a
  translator gave.
- A text passes the checks exactly if it has each placeholder, and each kind of brace, as often as
  its source does, fits the line's limit and has something visible. That includes finding the
  placeholders. Counting characters is only tested.
- Whenever a published file is saved or removed, the disk is asked to make that outlast a power cut.

**Proved, about deliveries:**
- Among the deliveries that were read, each open item's latest is found, unless it was sent back.
- A delivery is only ever saved for the source of the item that it names, in its order's language.
  That every good one is saved, and its item closed, is only tested.
- No change to the saved data loses an accepted translation.
- A delivery's limit is the tightest among all the lines that have its source now, and those that
  had it when it was ordered. Remembering the limit of a line that has lost the source since, and
  passing the tightest to the checks, are only tested.
- Saving a writer's edit changes no order.

**Proved, about which lines need an order:**
- A line needs an order exactly if it isn't on order and has nothing to publish. So it needs none if
  its correction can be published. That a line counts as on order for just as long as an order has
  it is only tested.
- A line with nothing to translate needs no order, unless its own text is too long, marked wrong or
  blank. That blank lines are left out is only tested.
- Raising or removing a line's limit never makes it need an order.
- Checking a delivery, good or bad, never makes its line need a second order, at the limit that it
  was checked against. A tighter limit later can.
- A line that's released from a refused or canceled order no longer counts as on order.

**Proved, about the reviews that are saved for a source:**
- A marked text isn't written to a published file, accepted as a delivery or chosen as the source's
  hint. Nor is a text that's blank or has the wrong placeholders, whoever wrote it.
- A source's hint is always a correction or an accepted translation.
- An accepted translation that has been marked ranks after those that never were, even once the mark
  is removed, unless it's given as a correction.
- Saving a review changes no order, and restarts no conversation's wait.
- An order isn't saved if its language is held, or if it names an older version of that language's
  reviews. Every change to them makes a new version.

Saving each review under its source, holding a language when a review can't be read, and that an
order names the version that it was drafted from, are only tested.

**Proved, about the orders that a batch drafts:**
- They have only lines that need an order, from settled conversations: those whose last recorded
  edit was at least `--settle` before the last scan. Setting the clock doesn't shorten that wait,
  for an edit that this run saw. An order is dropped if a later edit is recorded before it's saved.
  That the wait is no longer than it has to be, and that edits and scans are given the right times,
  are only tested.
- An order that has one line of a conversation has all that it needs in that language, but for lines
  that are ordered with other conversations.
- Whoever is given words stays within their capacity, counting their open orders, and offers the
  language. Splitting a text into words is only tested.
- Settled work isn't left waiting while all of its language's translators have nothing on order,
  unless its conversation is too large for them all or the language is held. Nothing is ordered in a
  language that nobody offers.

These rules are about an order as it's saved. That the portal is sent the same lines, item numbers
and word count is only tested.

**Proved, about who gets a conversation.** A translator is *passed over* for a conversation when
their order for it has been refused or canceled.
- A batch assigns no source twice in a language.
- Of those who offer the language and have a large enough capacity, someone who has part of the
  conversation on order comes first, and then someone who isn't passed over.
- A conversation waits only if all who may have it lack the room, or are keeping it for an earlier
  one. No later one takes the room that it's waiting for. That the conversation which settled first
  comes first is only tested.
- An order isn't saved if its translator is passed over for one of its conversations, and has no
  part of that on order. A batch gives those who are passed over another chance only if nobody else
  could ever take the conversation. Keeping track of who's passed over, and telling the batch, are
  only tested.
- A conversation that's to be ordered alone shares no order that a batch drafts, and an order that
  it would share isn't saved. Keeping track of which conversations those are is only tested.

**Checked at every save:** a new order has only lines that needed one, and no source twice. A saved
order's translator, language, document and lines never change, though items are closed.

**Only tested:** finding hints, `revise`, reminders, rejections and cancellations, that a delivery
waits while its limit can't be read, and that nothing is billed twice through kills, power cuts,
disk faults and lost replies. src/studio.tests holds the whole worker to its rules through drawn
histories of texts, speakers, contexts, limits, broken files, faulty deliveries, cancellations and
power cuts, and src/review_model.tests through drawn histories of reviews.

These scripts run the built program at full size:

| Script | What it tries |
|-|-|
| test/large.py | 10,000 lines in four languages, with a kill on the way |
| test/large_delivery.py | A withdrawal while 20,000 lines of one conversation come back |
| test/large_review.py | A change to one of 20,000 corrections |
| test/large_limits.py | A withdrawal after edits to 3,000 conversations that share lines on order |
| test/large_outage.py | Losing the dialogue folder while 1,000 conversations are being read |
| slow/repeated_review.py | A mark on a correction that's given 2,000 times. It's run by hand |
