# Translation batch dispatcher

Writers change a game's dialogue every few minutes, and translators charge by the word. This program
is a worker that runs between them, so that the game gets current translations and the studio
doesn't pay for a line twice.

It watches a folder of conversations, and waits for each to *settle*, which means that nobody has
edited it for a while. It reuses earlier translations that match exactly, and orders the rest
through the translators' web portal, with close matches as hints. It keeps within each translator's
capacity, and chases overdue orders. It checks each line that comes back, and then publishes it for
the game or sends it back with reasons. Reviewers can correct a translation, mark one wrong, or
bring in those that the studio already owns.

## Running it

Run these commands from the project's top folder. They use the files in demo/, and a stand-in portal
that "translates" at once and prints what it bills.

    stet build
    python3 demo/portal.py 8077 &
    PORTAL_URL=http://127.0.0.1:8077 PORTAL_TOKEN=demo tmp/main \
      --dialogue demo/dialogue --translators demo/translators.json --reviews demo/reviews \
      --published tmp/published --data tmp/data --settle 2s --batch-every 1s --poll-every 1s

In about ten seconds, tmp/published/de/gate.json has both of the demo's lines translated. While the
worker runs, you can try these from another terminal:
- Reword a line in demo/dialogue/gate.json. Its translation is withdrawn, and a new one is ordered.
  When you edit it back, the first one returns and nothing is billed.
- Change `right` in demo/reviews/fr/gate.json. The guard's line in tmp/published/fr/gate.json comes
  from that review, so it follows.

**To stop it,** press Ctrl-C, and then stop the portal with `kill $!`. The portal also stops by
itself after ten minutes.

**In real use, set `DATA_THERE=1` for every start but the first.** The worker then refuses to start
if it can't find its data. Without that, a mistyped `--data` starts with no translations, and orders
everything again. For the same reason, back up the data folder.

| Option | Default | Meaning |
|-|-|-|
| `--dialogue` | required | The writers' folder, with a file for each conversation |
| `--translators` | required | The file that lists the translators |
| `--published` | required | The folder where the game gets its translations |
| `--data` | required | The folder where the worker keeps its orders and all earlier translations |
| `--reviews` | none | The reviewers' folder, which can't overlap the dialogue or published folder |
| `--settle` | 15m | How long a conversation has to go unedited before it's ordered |
| `--batch-every` | 10m | How often orders are made |
| `--poll-every` | 30s | How often the portal is called about each order |
| `--turnaround` | 48h | How long a translator has, from when the portal takes the order |
| `--remind-every` | 24h | How often an overdue order is chased |

SIGTERM or Ctrl-C stops the worker with exit code 0, and it's safe to kill. It exits with 1 if it
can't save, and with 2 for a bad option, a bad translators' file or data that `DATA_THERE=1` doesn't
find. It exits with 3 if another worker has the data folder, and with 4 if the data is damaged.

## What's proved

The proofs cover what the worker decides from its saved data. They take Stet's store and Unicode
tables on trust, and don't say that a step finishes, or how soon. A line's *source* is its text,
speaker and context.

- **Publishing.** When a file is written, a line shows a correction or else an accepted translation,
  for exactly its source and language. Failing those, it shows its own text if it has nothing to
  translate. It shows null exactly if none of these passes the checks without being marked wrong.
- **Checks.** A text passes exactly if it has its source's placeholders, fits the line's length
  limit and has something visible.
- **Paying once.** A batch orders only lines that aren't on order and have nothing to publish.
  Raising or removing a limit never makes a line need an order, and no accepted translation is ever
  lost from the saved data.
- **Batches.** A batch orders only conversations that have settled. All that a conversation needs in
  a language goes in one order, apart from lines that are ordered with another conversation. Nobody
  is given words beyond their capacity, or in a language that they don't offer. Work isn't left
  waiting while all of its translators are idle, unless it's too large for them all or a review that
  can't be read holds its language.
- **Refusals.** A conversation that's recorded as one to order alone, after a refusal, shares no new
  order. A translator who's recorded as *passed over* for a conversation, after their order for it
  was refused or canceled, gets no new order for it unless they still have part of it.
- **Deliveries.** A delivery is only saved for the source and language that it was ordered for.
- **Reviews.** Once a mark is saved for a source, that text isn't written to a published file,
  accepted or chosen as a hint for it. Saving a review changes no order, and restarts no wait.

Two more rules are checked at every save. A new order has only lines that need one, with no source
twice, and a saved order's translator, language, document and lines never change, except that its
items are closed. `stet prove --list-claims` lists all the claims, with their finer points.

## What's only tested

- Noticing edits and reviews, dating them and filing them under the right source are only tested,
  and so is then rewriting or removing the right published files. **So it isn't proved that an
  outdated or marked translation is taken down,** or that files stay when the dialogue folder goes.
- Tests show that nothing is billed twice through kills, power cuts, disk faults and lost replies,
  and that the portal is sent what the saved order has.
- Keeping track of which lines are on order, who's passed over, what's to be ordered alone and which
  languages are held is only tested.
- Tests show that every good delivery is saved, that it's held to the right limit when its lines
  have changed, and that it waits while that limit can't be read.
- Tests also cover counting words and characters, which of several corrections wins, which
  conversation goes first, finding hints, `revise`, reminders, rejections and cancellations.

## Running the checks

    stet prove --thorough
    stet test --thorough --scripts

A module's tests are beside it in src/. Those in src/scenarios/ run the whole worker on a simulated
machine, and the scripts in test/ run the built program, with up to 20,000 lines.

One more script times a mark on a correction that's given 2,000 times. It takes over a minute, so
you run it by hand:

    stet build
    slow/repeated_review.py

## Known limits

- If the worker is stopped just after a reviewer marks a text wrong, that text can stay published
  until the next start.
- A language's review folder that's briefly missing counts as having no reviews. Its marked texts
  are then published again, and its imported lines may be ordered.
- Subfolders, and reviews that match no line, are ignored with nothing logged.
- A line that's all one placeholder, such as a plural form, is published in Swedish.
- If the portal's status of an order can't be read, as when it isn't UTF-8, the whole order waits.
- While a batch is being drafted, it misses a limit that's lifted from a line which is then
  reworded, so a delivery can be sent back for the old limit. The batch is also still ordered if the
  dialogue folder goes meanwhile.

## Files

**A conversation** is NAME.json in the dialogue folder, as in [the demo](demo/dialogue/gate.json).
Each line has an `id`, a `speaker` and a `text`, and may have a `context` and a `max_length`. A
placeholder is a pair of braces that's inside no other pair, such as `{name}` or `{count:{w}}`. Each
`}` closes the nearest unclosed `{` before it. A placeholder has to come back whole, byte for byte,
so **words inside braces, such as plural forms, can't be translated.**

**A line has nothing to translate** if it has no letter and no number (Unicode's general categories
L and N) outside its placeholders, such as `…`, `?!` or `{name}!`.
- Its own text, byte for byte, is published at once in every language. It isn't ordered, takes no
  translator's room and gives no hint. Orders show it like any other translated line.
- Corrections and accepted translations still come first. An order that already has it runs its
  course, and the delivery is kept.
- If its own text is over its `max_length`, or is marked wrong in a language, that text isn't
  published there, and the line is ordered like any other.

**The translators** are read at startup, from a file like [the demo's](demo/translators.json).
`capacity` is the most words that one may have on order at once.

**A review** is LANGUAGE/NAME.json in the reviewers' folder, under any NAME.

    {"lines": [{"source": {"speaker": "Liv", "text": "Hej", "context": ""},
                "wrong": "Halo", "right": "Hallo", "comment": "Typo"}]}

An entry needs `wrong`, `right` or both, and may omit `context` and `comment`. It applies in that
language to every line with exactly that source, until it's removed.
- `right` is a correction. It's published in preference to translators' work on each line whose
  checks it passes, and that line isn't ordered. If several pass, the last file by name wins, and
  then its last entry.
- `wrong` keeps that exact text from being published, and has a delivery of it sent back. A line
  that's left with no translation is ordered again. If the mark is removed, the translation comes
  back free, but ranks after those that were never marked.

While a review can't be read, what it last said stands, and **nothing is ordered in its language.**
The log says why. Without `--reviews`, what was last read stands, and no order is held.

**A published file** is LANGUAGE/NAME.json. It lists every line, with `null` for one that has no
current translation.

    {"lines": [{"id": "halt", "source": {"speaker": "Vakt", "text": "Halt!", "context": ""},
                "translation": "Stopp!"}]}

The worker looks for edits and reviews every two seconds, and withdraws a translation when it sees
an edit or a mark. It can't while it's stopped, so a game build should compare each `source` with
its own text.

Every file is also read again within a minute. That finds an edit that left the file's size and
times as they were, and mends a published file that something else has changed or removed.

A published file is removed, and that's logged, if its conversation is missing, empty or unreadable.
That holds even if the saved data doesn't know it, as after a backup is restored. Then it takes
seconds after a start, and otherwise about a minute, and **only a NAME.json that has the form above
is removed,** in a language that the worker publishes. Other files, hidden ones, subfolders and
other languages are left alone. None is removed this way while the dialogue folder can't be listed.

## The portal

Each call has PORTAL_TOKEN as its bearer token. ORDER is PORTAL_URL/translators/NAME/orders/ID.
**Any call may be repeated, and the portal has to act on it only once.**

| Call | JSON |
|-|-|
| `PUT ORDER` | Sends the order below. A 422 says that this ID will never be taken, and any other failure is retried |
| `GET ORDER` | Returns all the deliveries so far: `{"deliveries": [{"item": 1, "attempt": 1, "text": "Stopp!"}], "canceled": false}` |
| `POST ORDER/rejections` | Sends `{"rejections": [{"item": 1, "attempt": 1, "reasons": ["…"]}]}`. The translator then delivers a higher attempt |
| `PUT ORDER/reminders/N` | Sends `{"due": "2027-01-10T09:00:00Z", "items": [1]}` |

Attempts count from 1. A delivery that isn't of that form is logged and ignored.

When an order is refused, the log names its language and conversations, and each of those is next
ordered alone there. So one that the portal always refuses doesn't take the others down with it.

An order shows each of its conversations whole. Only the lines with an `item` are to be translated.

    {"language": "de", "words": 2, "turnaround_seconds": 172800, "conversations": [
      {"name": "gate", "lines": [
        {"id": "halt", "source": {…}, "translation": "Stopp!"},
        {"id": "greet", "source": {…}, "max_length": 30, "item": 1,
         "hints": [{"source": {…}, "translation": "Guten Tag", "similarity": 50}]}]}]}

An item whose source has marks also lists them, in file and entry order, as in
`"revise": [{"wrong": "Halo", "comment": "Typo"}]`.
