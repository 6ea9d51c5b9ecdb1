Visit list for 2027-03-01

== Rokel ==

See Fatu about agreement 1: The swamp field
  1.1  Event: the harvest is in
       Ask: Has it happened yet? When?
  1.2  Musa promised Fatu: 6 bags of rice
       LATE by 14 days: it's Musa's turn, and was due by 2027-02-15
       Received 4 of 6 bags of rice
       Fatu on 2027-02-01: "One was wet"
       Ask: How many bags of rice have you received from Musa in all?

See Sorie about agreement 2: The fence
  2.1  Sorie promised Isatu: mend the fence
       DISPUTED until a paralegal resolves it
       Sorie said on 2027-03-01: done
       Isatu said on 2027-03-01: not yet
       Ask: Have you done this for Isatu?
       Ask: The accounts differ. Who saw what happened, and is there any record?

See Isatu about agreement 2: The fence
  2.1  Sorie promised Isatu: mend the fence
       DISPUTED until a paralegal resolves it
       Sorie said on 2027-03-01: done
       Isatu said on 2027-03-01: not yet
       Ask: Has Sorie done this?
       Ask: The accounts differ. Who saw what happened, and is there any record?

== Mabang ==

See Musa about agreement 1: The swamp field
  1.1  Event: the harvest is in
       Ask: Has it happened yet? When?
  1.2  Musa promised Fatu: 6 bags of rice
       LATE by 14 days: it's Musa's turn, and was due by 2027-02-15
       Received 4 of 6 bags of rice
       Fatu on 2027-02-01: "One was wet"
       Ask: How many bags of rice have you given Fatu in all?
       Ask: What's holding it up? Do you want to ask Fatu for more time?

No visit needed: Gbendembu
