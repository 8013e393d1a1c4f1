// Which recordings a chest strap goes with first. It has no position to show whose run it was on.
import ./pairing { Pair }
import ./recording { Recording }

// A recording is a strap, or else one that travels, or else one that stays where it is.
pub type Role = strap | travels | stays

// When a pair is joined, from first to last. That two straps overlap says nothing of whose they
// are.
type Turn = at_once | after_first_choices | two_straps_or_no_overlap

pub fn role_of(source: Recording) -> Role {
  if source.device == :strap { :strap } else if source.travels() { :travels } else { :stays }
}

// A strap's first choices are the travelling recordings that it overlaps, other than straps.
pub fn is_first_choice(chooser: Role, other: Role, closeness: Int) -> Bool {
  chooser == :strap and other == :travels and closeness > 0
}

// The order in which pairs are joined, which is the closest first within each turn. A strap's other
// pairs wait until it has joined its first choices.
pub fn in_turn(pairs: [Pair], roles: [Role]) -> List<Pair> {
  var has_first_choice = List.filled(roles.size, false)
  for pair in pairs {
    for (one, other) in [(pair.a, pair.b), (pair.b, pair.a)] {
      if is_first_choice(roles[one], roles[other], pair.closeness) { has_first_choice[one] = true }
    }
  }

  pairs.sorted_by(pair => (Int(turn_of(pair, roles, has_first_choice)), -pair.closeness))
}

fn turn_of(pair: Pair, roles: [Role], has_first_choice: [Bool]) -> Turn {
  if pair.closeness <= 0 or (roles[pair.a] == :strap and roles[pair.b] == :strap) {
    return :two_straps_or_no_overlap
  }

  waits = [(pair.a, pair.b), (pair.b, pair.a)].any(((one, other)) => {
    has_first_choice[one] and not is_first_choice(roles[one], roles[other], pair.closeness)
  })

  if waits { :after_first_choices } else { :at_once }
}
