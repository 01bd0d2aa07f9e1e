// Decides whether a small mark near a cover, such as a dot, an accent or an underscore, belongs to
// the words beneath it. Both widening and the kept openings ask here.
import ./geometry { Rect, bounds_of }
import ./ink { Mark }
import ./strokes { Thickness }

// `either` is near enough to be a hidden word's, but could as well be the next line's.
pub type Owner = hidden_word | either | other_print

pub fn is_low(mark: Rect, thickness: Thickness) -> Bool { 2 * mark.height() <= thickness }

// A tilde or a circumflex is as wide as a letter, but much flatter.
pub fn is_dot_sized(mark: Rect, thickness: Thickness) -> Bool {
  3 * max(mark.width(), mark.height()) <= 2 * thickness
    or (is_low(mark, thickness) and mark.width() <= thickness)
}

// Whether a mark overlaps a part of a cover, or is within half the thickness above or below it.
fn is_near(mark: Rect, part: Rect, thickness: Thickness) -> Bool {
  gap = max(part.top - mark.bottom, mark.top - part.bottom)
  mark.shares_columns_with(part) and gap <= thickness / 2
}

// Only widening counts a mark that overlaps a part, and only a dot, since a box can take in paper
// beside a slanted stroke. Any other such mark is level with the part, and may be its neighbor's.
pub fn is_just_above_or_below(mark: Rect, part: Rect, thickness: Thickness) -> Bool {
  is_near(mark, part, thickness) and not mark.overlaps(part)
}

// Whether a mark that's as flat as an accent but wider is just above or below one of a cover's
// parts. No other print is needed to tell, since it's too wide to be a comma or the dot of an i.
pub fn is_underscore(mark: Rect, parts: [Rect], thickness: Thickness) -> Bool {
  is_low(mark, thickness)
    and mark.width() > thickness
    and parts.any(part => is_just_above_or_below(mark, part, thickness))
}

// The print around a cover, which a small mark may belong to instead. `letters` are the larger
// marks, and `stems` are the strokes that come down from their tops.
pub type Print { thickness: Thickness, pub readonly letters: List<Rect>, stems: List<Rect> }

// They're measured a little way down, which is past a serif.
fn stems_of(letter: Mark, thickness: Thickness) -> List<Rect> {
  bounds = bounds_of(letter.runs)
  row = bounds.top + min(thickness / 2, bounds.height() / 2)
  letter.runs.filter(run => run.top == row).map(run => Rect { ..run, top: bounds.top })
}

// `loose` are marks that don't touch the cover.
pub fn print_of(loose: [Mark], thickness: Thickness) -> Print {
  letters = loose.filter(mark => not is_dot_sized(bounds_of(mark.runs), thickness))
  Print {
    thickness,
    letters: letters.map(letter => bounds_of(letter.runs)),
    stems: letters.flat_map(letter => stems_of(letter, thickness)),
  }
}

// Whether a small mark is under the box, and is nearer to the letter that's under it.
fn is_over_letter(dot: Rect, box: Rect, letter: Rect) -> Bool {
  letter.shares_columns_with(dot) and 0 <= letter.top - dot.bottom < dot.top - box.bottom
}

// Whether a small mark could be a comma of the line above the box, or an accent in the line below.
fn Print.is_on_next_line(self, dot: Rect, box: Rect) -> Bool {
  @letters.any(letter => {
    is_comma = letter.bottom <= box.top
      and letter.top < dot.top < letter.bottom
      and 3 * (dot.left - letter.right).abs() <= @thickness
    is_comma or is_over_letter(dot, box, letter)
  })
}

// The dot of an i or a j is about round, and its stem is about as wide.
fn Print.dots_an_i(self, dot: Rect, box: Rect) -> Bool {
  dot.width() <= min(3 * (dot.height() + 1) / 2, 2 * @thickness / 3)
    and @stems.any(stem => stem.width() <= 2 * dot.width() and is_over_letter(dot, box, stem))
}

// Whose a loose mark is, as judged from one part of a cover. A dot above may belong to a stem that
// sticks out itself, so that gap is measured from `with_tips`, which is the part grown over its
// tips.
pub fn Print.owner_of(self, mark: Rect, part: Rect, with_tips: Rect) -> Owner {
  if not is_near(mark, Rect { ..with_tips, bottom: part.bottom }, @thickness) {
    return :other_print
  }

  if is_underscore(mark, [part], @thickness) { return :hidden_word }
  if not is_dot_sized(mark, @thickness) { return :other_print }
  if not @is_on_next_line(mark, part) { return :hidden_word }
  if @dots_an_i(mark, part) { :other_print } else { :either }
}
