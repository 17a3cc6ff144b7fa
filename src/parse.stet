// Reads a train from its file, which has one statement on each line, in any order. Whether its
// parts fit together is left to checks.stet.
import unicode
import ./train {
  Damping, Firing, FiringAngle, Margin, Mass, Mesh, Quantity, Refusal, Rpm, Shaft, Source,
  SpeedRange, Step, Teeth, Torque, Train,
}

const default_margin: Margin = 10.0

// Statements are read in rounds, so that a line can name a mass or a shaft that's further down.
table Keyword | round: Int | form: Str {
  mass        | 1          | "mass NAME INERTIA"
  shaft       | 2          | "shaft NAME MASS MASS STIFFNESS"
  mesh        | 2          | "mesh MASS TEETH MASS TEETH [internal]"
  speed       | 2          | "speed MASS LOW HIGH"
  pulses      | 2          | "pulses MASS PER_TURN..."
  margin      | 2          | "margin PERCENT"
  torque      | 2          | "torque PER_TURN SIZE MASS..."
  fires       | 2          | "fires MASS DEGREES..."
  damping     | 3          | "damping PERCENT SHAFT..."
  limit       | 3          | "limit TORQUE SHAFT..."
  step        | 2          | "step RPM"
}

type Statement { line: Int, keyword: Keyword, words: List<Text> }

// What has been read so far.
type Draft {
  masses: List<Mass> = [],
  mass_by_name: Map<Text, Size> = Map(),
  shafts: List<Shaft> = [],
  meshes: List<Mesh> = [],
  speed: (Size, SpeedRange)? = none,
  sources: List<Source> = [],
  margin: Margin? = none,
  step: Step? = none,
}

// No mass has the same count from `pulses` twice. A `torque` line counts even if it's a repeat.
pub spec fn repeats_no_pulses(sources: [Source]) -> Bool {
  every j in 0..sources.size {
    every i in 0..j { sources[j].torque is not none or sources[i] != sources[j] }
  }
}

pub fn parse(input: [u8]) -> Train {
  claim if succeeds { repeats_no_pulses(result.sources) }

  text = input.utf8() else fail Refusal { reason: "the file isn't UTF-8 text" }
  statements = split_statements(text.trim_prefix("\u{feff}"))

  var draft = Draft {}
  for statement in statements.sorted_by(statement => statement.keyword.round) {
    invariant repeats_no_pulses(draft.sources)

    match statement.keyword {
      :mass => draft.add_mass(statement)
      :shaft => draft.add_shaft(statement)
      :mesh => draft.add_mesh(statement)
      :speed => draft.set_speed(statement)
      :pulses => draft.add_pulses(statement)
      :margin => draft.set_margin(statement)
      :torque => draft.add_torque(statement)
      :fires => draft.set_firing(statement)
      :damping => draft.set_damping(statement)
      :limit => draft.set_limit(statement)
      :step => draft.set_step(statement)
    }
  }

  draft.finish()
}

fn split_statements(text: Str) -> List<Statement> {
  var statements = List<Statement>()
  for index, whole_line in text.lines() {
    line = index + 1
    (code, comment) = whole_line.cut('#')
    if hides_a_line(comment else "") {
      fail Refusal {
        line,
        reason: "this comment has a control character, or a line break that isn't LF or CR LF",
      }
    }

    words = code.words().map(word => Text(word))
    if words.any(word => word.char_list().any(letter => letter.is_unsafe_to_print())) {
      fail Refusal { line, reason: "there's a control character in this line" }
    }

    first = words.first() else continue
    keyword = Keyword.from_name(first) else {
      known = Keyword.all.map(keyword => keyword.name).join(", ")
      fail Refusal { line, reason: "'{first}' isn't one of: {known}" }
    }

    statements.push(Statement { line, keyword, words: words[1..] })
  }

  statements
}

// An editor or a terminal may show what follows one of these as a line of its own. If that were
// skipped as part of the comment, a line of pulses could be lost without a word.
fn hides_a_line(comment: Str) -> Bool {
  letters = comment.trim_end().char_list()
  letters.find_where(may_break_line) is some(at) and at + 1 < letters.size
}

fn may_break_line(letter: Char) -> Bool {
  letter != '\t' and unicode.category(letter) is :control | :line_separator | :paragraph_separator
}

fn Draft.add_mass(edit self, statement: Statement) {
  [name, amount] = statement.words else fail statement.wrong_form()
  if @mass_by_name.has(name) {
    fail statement.refusal("there's already a mass named '{name}'")
  }

  inertia: Quantity? = if is_zero(amount) {
    none
  } else {
    statement.quantity(amount, "an inertia is 0 or a number")
  }

  @mass_by_name[name] = @masses.size
  @masses.push(Mass { line: statement.line, name, inertia })
}

// A number such as 1e-999 also reads as the float 0, so this goes by the digits too.
fn is_zero(word: Str) -> Bool {
  (digits, _) = word.lower_ascii().cut('e')
  word.to_float() == 0.0 and not digits.bytes.any(digit => digit is '1'..='9')
}

fn Draft.add_shaft(edit self, statement: Statement) {
  [name, first, second, amount] = statement.words else fail statement.wrong_form()
  if @shafts.any(shaft => shaft.name == name) {
    fail statement.refusal("there's already a shaft named '{name}'")
  }

  (from, to) = @find_ends(statement, first, second)
  stiffness = statement.quantity(amount, "a stiffness is a number")
  @shafts.push(Shaft { line: statement.line, name, from, to, stiffness })
}

fn Draft.add_mesh(edit self, statement: Statement) {
  is_internal = statement.words.size == 5 and statement.words[4] == "internal"
  words = if is_internal { statement.words[..4] } else { statement.words[..] }
  [first, first_teeth, second, second_teeth] = words else fail statement.wrong_form()
  (from, to) = @find_ends(statement, first, second)
  from_teeth = statement.teeth(first_teeth)
  to_teeth = statement.teeth(second_teeth)
  @meshes.push(Mesh { line: statement.line, from, from_teeth, to, to_teeth, is_internal })
}

fn Draft.set_speed(edit self, statement: Statement) {
  [name, lowest, highest] = statement.words else fail statement.wrong_form()
  if @speed is not none { fail statement.refusal("the speed is already given") }
  reference = @find_mass(statement, name)
  low = statement.rpm(lowest)
  high = statement.rpm(highest)
  if low > high {
    fail statement.refusal("the low speed is above the high one")
  }

  @speed = (reference, SpeedRange { low, high })
}

fn Draft.add_pulses(edit self, statement: Statement) {
  [name, _, ..] = statement.words else fail statement.wrong_form()
  mass = @find_mass(statement, name)
  for word in statement.words[1..] {
    per_turn = statement.quantity(word, "a count of pulses is a number")
    _ = @sources.push_unique(Source { per_turn, masses: [mass] })
  }
}

fn Draft.set_margin(edit self, statement: Statement) {
  [word] = statement.words else fail statement.wrong_form()
  if @margin is not none { fail statement.refusal("the margin is already given") }
  @margin = statement.margin(word)
}

fn Draft.add_torque(edit self, statement: Statement) {
  [count, amount, _, ..] = statement.words else fail statement.wrong_form()
  per_turn = statement.quantity(count, "a count of pulses is a number")
  size = statement.quantity(amount, "the size of a torque is a number")
  names = statement.words[2..]
  statement.refuse_repeats(names)
  masses = names.map(name => @find_mass(statement, name))
  @sources.push(Source { per_turn, masses, torque: Torque { line: statement.line, size } })
}

fn Draft.set_firing(edit self, statement: Statement) {
  [name, _, ..] = statement.words else fail statement.wrong_form()
  mass = @find_mass(statement, name)
  if @masses[mass].firing is not none {
    fail statement.refusal("'{name}' already has its firing angles")
  }

  angles = statement.words[1..].map(word => statement.firing_angle(word))
  @masses[mass].firing = Firing { line: statement.line, angles }
}

fn Draft.set_damping(edit self, statement: Statement) {
  [word, _, ..] = statement.words else fail statement.wrong_form()
  damping = statement.damping(word)
  for index in @find_shafts(statement, statement.words[1..]) {
    edit shaft = @shafts[index]
    if shaft.damping is not none {
      fail statement.refusal("'{shaft.name}' already has a damping")
    }

    shaft.damping = damping
  }
}

fn Draft.set_limit(edit self, statement: Statement) {
  [word, _, ..] = statement.words else fail statement.wrong_form()
  limit = statement.quantity(word, "a limit is a number")
  for index in @find_shafts(statement, statement.words[1..]) {
    edit shaft = @shafts[index]
    if shaft.limit is not none { fail statement.refusal("'{shaft.name}' already has a limit") }
    shaft.limit = limit
  }
}

fn Draft.set_step(edit self, statement: Statement) {
  [word] = statement.words else fail statement.wrong_form()
  if @step is not none { fail statement.refusal("the step is already given") }
  @step = statement.step(word)
}

fn Draft.finish(self) -> Train {
  (reference, running) = @speed else fail missing(:speed)
  if @masses.all(mass => mass.inertia is none) {
    fail Refusal { reason: "no mass has any inertia" }
  }

  Train {
    masses: @masses,
    shafts: @shafts,
    meshes: @meshes,
    sources: @sources,
    margin: @margin else default_margin,
    step: @step,
    reference,
    running,
  }
}

fn missing(keyword: Keyword) -> Refusal {
  Refusal { reason: "the file needs a line '{keyword.form}'" }
}

fn Draft.find_mass(self, statement: Statement, name: Str) -> Size {
  @mass_by_name.get(name) else fail statement.refusal("there's no mass named '{name}'")
}

fn Draft.find_ends(self, statement: Statement, first: Str, second: Str) -> (Size, Size) {
  ends = (@find_mass(statement, first), @find_mass(statement, second))
  if first == second { fail statement.refusal("'{first}' is joined to itself") }
  ends
}

fn Draft.find_shafts(self, statement: Statement, names: [Text]) -> List<Size> {
  statement.refuse_repeats(names)
  names.map(name => {
    @shafts.find_where(shaft => shaft.name == name)
      else fail statement.refusal("there's no shaft named '{name}'")
  })
}

fn Statement.refuse_repeats(self, names: [Text]) {
  for at, name in names {
    if names[..at].has(name) { fail @refusal("'{name}' is named twice") }
  }
}

fn Statement.quantity(self, word: Str, rule: Str) -> Quantity {
  if word.to_float() is some(number) and Quantity.of(number) is some(quantity) { return quantity }
  fail @refusal("{rule} {train.quantity_range}, not '{word}'")
}

fn Statement.teeth(self, word: Str) -> Teeth {
  if word.to_int() is some(number) and Teeth.of(number) is some(teeth) { return teeth }
  fail @refusal("a gear has a whole number of teeth, 1 or more, not '{word}'")
}

fn Statement.rpm(self, word: Str) -> Rpm {
  if Rpm.read(word) is some(speed) and speed >= 0 { return speed }
  fail @refusal("a speed is 0 or more rpm, with at most two decimal places, not '{word}'")
}

fn Statement.step(self, word: Str) -> Step {
  if Rpm.read(word) is some(speed) and Step.of(speed) is some(step) { return step }
  fail @refusal("a step is above 0 rpm, with at most two decimal places, not '{word}'")
}

fn Statement.margin(self, word: Str) -> Margin {
  if word.to_float() is some(number) and Margin.of(number) is some(margin) { return margin }
  fail @refusal("a margin is a number from 0 to below 100, not '{word}'")
}

fn Statement.firing_angle(self, word: Str) -> FiringAngle {
  if word.to_float() is some(number) and FiringAngle.of(number) is some(angle) { return angle }
  fail @refusal("a firing angle is a number from 0 to 720, not '{word}'")
}

fn Statement.damping(self, word: Str) -> Damping {
  if word.to_float() is some(number) and Damping.of(number) is some(damping) { return damping }
  fail @refusal("a damping is a number from 0.1 to 25, not '{word}'")
}

fn Statement.wrong_form(self) -> Refusal { @refusal("expected '{@keyword.form}'") }

fn Statement.refusal(self, reason: Str) -> Refusal { Refusal { line: @line, reason } }
