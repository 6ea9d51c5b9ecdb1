// The state of one agreement, and the rules for changing it.
import time { Date }
import ./entries { Party, Record }
import ./words { name_key, refusal }

pub type Agreement {
  pub readonly title: Text,
  pub readonly made_on: Date,
  pub readonly parties: List<Party>,
}

// Works out where an agreement stands. Fails if its record breaks a rule.
pub fn Agreement.replay(record: Record) -> Agreement {
  if record.parties.size < 2 { fail refusal("an agreement needs at least two parties") }

  var names = Set<Text>()
  for party in record.parties {
    if not names.add(name_key(party.name)) {
      fail refusal("two parties are called {party.name}, so give their fuller names")
    }
  }

  Agreement { title: record.title, made_on: record.made_on, parties: record.parties }
}
