// A plain model of what reviews do to the German for a text that two of Liv's lines have. One of
// them has a limit, and the other has none.
import /src/reviews { Mark, Review }

pub const tight_limit = 4

// These are in the order that their files sort in.
pub table File | stem: Str {
  first        | "Z"
  second       | "a-2"
  third        | "a"
}

// Two of these have nothing to translate, so that they can be the lines' own text too.
pub table Wording | text: Str {
  typo            | "Halo"
  brief           | "?!"
  wordy           | ". . ."
  unsound         | `{n}`
}

// A comment is the name of its file.
pub type Remark = wrong(Wording) | right(Wording) | both(Wording, Wording)

pub fn Remark.review(self, file: File) -> Review {
  var review = Review { language: "de", file: "{file.stem}.json", comment: file.stem }
  if self is :wrong(it) | :both(it, _) { review.wrong = it.text }
  if self is :right(it) | :both(_, it) { review.right = it.text }
  review
}

pub type Event =
  | save(File, [Remark?; 2])
  | break_file(File)
  | remove_file(File)
  | deliver(Wording)
  | power_cut

pub data Model {
  own: Wording? = none,  // The lines' text, if it has nothing to translate.
  files: Map<File, List<Remark>> = Map(),
  broken: Set<File> = Set(),
  accepted: List<Wording> = [],
  once_marked: Set<Wording> = Set(),
  is_on_order: Bool = false,
  revisions: List<List<Mark>> = [],  // The marks on each order.
  rejections: Int = 0,
}

fn Model.marks(self) -> List<Mark> {
  File.all.flat_map(file => (@files.get(file) else []).filter_map(remark => match remark {
    :wrong(it) | :both(it, _) => Mark { wrong: it.text, comment: file.stem }
    :right(_) => none
  }))
}

fn Model.is_marked(self, wording: Wording) -> Bool { @marks().any(it => it.wrong == wording.text) }

fn Model.passes(self, wording: Wording, is_tight: Bool) -> Bool {
  not (@is_marked(wording) or wording is :unsound or (is_tight and wording is :wordy))
}

pub fn Model.shown(self, is_tight: Bool) -> Str {
  remarks = File.all.flat_map(file => copy (@files.get(file) else []))
  corrections =
    remarks.filter_map(it => if it is :right(text) | :both(_, text) { text } else { none })
  ranked = corrections.reversed() + @accepted.filter(it => not @once_marked.has(it)) + @accepted
  if ranked.first_where(it => @passes(it, is_tight)) is some(given) { return given.text }
  if @own is some(own) and @passes(own, is_tight) { own.text } else { "-" }
}

pub fn Model.undergo(edit self, event: Event) {
  match event {
    :save(file, remarks) => @files[file] = remarks.filter_map(it => it)
    :remove_file(file) => @files[file] = []
    :break_file(file) => { _ = @broken.add(file) }
    :deliver(wording) if @is_on_order and @passes(wording, is_tight: true) => {
      @accepted.push(wording)
      @is_on_order = false
    }
    :deliver(_) if @is_on_order => @rejections += 1
    :deliver(_) | :power_cut => {}
  }

  if event is :save(file, _) | :remove_file(file) { @broken.swap_remove(file) }
  @once_marked.extend(@accepted.filter(it => @is_marked(it)))
  @order_if_needed()
}

pub fn Model.order_if_needed(edit self) {
  if @shown(is_tight: true) == "-" and not @is_on_order and @broken.is_empty() {
    @revisions.push(@marks())
    @is_on_order = true
  }
}
