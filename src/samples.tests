// Applications for the tests that compare the program with the model.
import random { Rng }
import ./model { Application, Ending, Fact, File, Line, Press, Rule, Sequence, Value, When }

// A generated application shrinks well when it fails, but it never has more than about ten
// bindings. One that's made from a seed has up to 32.
pub type Sample = small(Application) | crowded(seed: u64)

pub fn Sample.application(self) -> Application {
  match self {
    :small(application) => application
    :crowded(seed) => crowded(seed)
  }
}

fn crowded(seed: u64) -> Application {
  var rng = random.new(seed)
  loop {
    files = List.filled_by(rng.between(1, 4), _ => random_file(edit rng))
    if not model.worlds_allowed_by(files).is_empty() { return Application { files } }
  }
}

fn random_file(edit rng: Rng) -> File {
  rule: Rule? = match rng.below(4) {
    0 => :always(random_when(2, edit rng))
    1 => :forbids(random_when(2, edit rng))
    else => none
  }

  File {
    lines: List.filled_by(rng.between(1, 8), _ => random_line(edit rng)),
    rule,
    ending: one_of(Ending.all, edit rng),
    has_byte_order_mark: rng.chance(0.2),
  }
}

pub fn random_line(edit rng: Rng) -> Line {
  Line {
    priority: if rng.chance(0.3) { rng.between(-1, 2) } else { none },
    keys: Sequence {
      first: one_of(Press.all, edit rng),
      second: if rng.chance(0.5) { one_of(Press.all, edit rng) } else { none },
      third: if rng.chance(0.3) { one_of(Press.all, edit rng) } else { none },
    },
    when: if rng.chance(0.9) { random_when(3, edit rng) } else { none },
    style: u8(rng.below(256)),
  }
}

pub fn random_when(depth: Int, edit rng: Rng) -> When {
  (fact, value) = (one_of(Fact.all, edit rng), one_of(Value.all, edit rng))
  match rng.below(if depth == 0 { 3 } else { 8 }) {
    0 => :on(fact)
    1 => :equals(fact, value)
    2 => :differs(fact, value)
    3 => :opposite(random_when(depth - 1, edit rng))
    4 => :in_parentheses(random_when(depth - 1, edit rng))
    5 => :either(random_when(depth - 1, edit rng), random_when(depth - 1, edit rng))
    else => :both(random_when(depth - 1, edit rng), random_when(depth - 1, edit rng))
  }
}

fn one_of<T: Copy>(items: [T], edit rng: Rng) -> T { items[rng.below(items.size)] }
