// What's saved: each agreement as the paralegals wrote it down. Everything else is worked out from
// this on each run.
import json { Json }
import time { Date }
import ./words { Phrase, refusal }

pub data Book { agreements: List<Record> = [] }
pub Book is Json { is_saved = true }

pub data Record { title: Phrase, made_on: Date, parties: List<Party> }

pub data Party { name: Phrase, village: Phrase }

// Agreements are numbered from 1.
pub fn Book.position_of(self, number: Int) -> Size {
  if not 1 <= number <= @agreements.size { fail refusal("there's no agreement {number}") }
  number - 1
}
