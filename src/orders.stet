// An order, from when it's made until its last line has come back.
import ./dialogue { Line }

// The translator's name, and the order's id.
pub type OrderKey = (Text, Text)

// One ordered line, as it was when it was ordered. The translator refers to it by `number`.
pub data Item { number: Int, conversation: Text, line: Line }

// An order is saved with its document before it's sent, so that every try sends the same one.
pub type Stage = unsent(document: Text) | sent(due: Moment)

pub data Order { translator: Text, language: Text, open_items: List<Item>, stage: Stage }

pub fn Order.open_words(self) -> Size { @open_items.sum(item => item.line.source.words()) }

pub fn Order.mark_sent(edit self, due: Moment) { @stage = :sent(due) }
