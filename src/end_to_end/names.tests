// Which spellings are one person, or one village.
import server/scenarios
import ../main { with_tool }
import ./helpers { output, refused }

test "a no-break space, as in pasted text, doesn't make another village or party" with scenarios {
  with_tool(() => {
    space = each("\u{a0}", "\u{202f}", " \u{2009}")
    _ = output("new Goats --village 'Old Town' --party Sorie --party Isatu")
    _ = output("new Rice --village 'Old{space}Town' --party Musa --party Fatu --on 2027-01-04")
    _ = output("promise 2 --by Musa --to Fatu --give '6 bags' --due 2027-02-15")
    expect output("visits --village 'Old Town'").contains("See Musa about agreement 2")
    expect refused("new T --village V --party 'Pa Musa' --party 'Pa{space}Musa'")
      .starts_with("two parties are called")
  })
}

// Abu Bakarr of Mile 91 is late with 1.1, and agreement 2 spells his village without its space.
fn spell_village_two_ways() {
  parties = "--party 'Abu Bakarr' --party Fatu@Rokel"
  _ = output("new 'The swamp field' --village 'Mile 91' {parties} --on 2026-10-05")
  _ = output("promise 1 --by 'Abu Bakarr' --to Fatu --give '6 bags of rice' --due 2026-11-01")
  _ = output("new 'The fence' --village Mile91 --party Sorie --party Isatu --on 2026-10-05")
}

test "a space doesn't make two villages of one" with scenarios {
  with_tool(() => {
    spell_village_two_ways()
    expect output("visits --village Mile91 --today 2026-11-05") == """
      Visit list for 2026-11-05

      == Mile 91 ==

      See Abu Bakarr about agreement 1: The swamp field
        1.1  Abu Bakarr promised Fatu: 6 bags of rice
             LATE by 4 days: it's Abu Bakarr's turn, and was due by 2026-11-01
             Received 0 of 6 bags of rice
             Ask: How many bags of rice have you given Fatu in all?
             Ask: What's holding it up? Do you want to ask Fatu for more time?

      """

    // A space counts in the order of villages.
    _ = output("new Goats --village Mabang --party Sorie --party 'Isatu@Ma Yoni'")
    expect output("visits").ends_with("\nNo visit needed: Ma Yoni, Mabang\n")
  })
}

test "a space doesn't make two people of one" with scenarios {
  with_tool(() => {
    spell_village_two_ways()
    rice = "--so-far '6 bags of rice'"
    expect refused("resolve 1.1 {rice} --paralegal Abubakarr --why 'I paid'").contains("is a party")
    expect output("note 1.1 --from Abubakarr {rice}").contains("Not confirmed: Abu Bakarr said")
    expect output("history 1").contains("Abubakarr said of 1.1")
    expect refused("new T --village V --party 'Abu Bakarr' --party Abubakarr")
      == "two parties are called Abubakarr, so give their fuller names"
  })
}
