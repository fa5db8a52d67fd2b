# Reviews

## 2027-01-06, at 88857fa

One bug, of speed. No wrong checklist or warning was found.

### Bug: a sound two-tier award over 30 courses takes six minutes

The award allows a higher income to students who have passed at least 15 of 30 courses:

    L=$(seq -f c%g -s , 30)
    {
      seq 30 | sed 's/.*/fact c&: yes "You passed course &", no "You did not pass course &"/'
      echo 'fact income "Your income": number from 0'
      echo "award \"A\" { (at least 15 of ($L) and income <= 60,000)"
      echo "  or (at most 14 of ($L) and income <= 30,000) }"
      echo 'award "B" { income < 0 }'
    } > tiers.rules
    tmp/main tiers.rules

- **The right answer** is no warning for A and one for B, within seconds. Nothing in A clashes: someone
  can qualify by each tier, and someone can fail both. It has 62 conditions, and README.md gives
  "usually under a second" for hundreds. Its slow row is for counts that contradict each other, and
  here they're never both required. With `income` written first in each tier, the same rule takes
  under 0.2 s, even for 40 courses.
- **The program** printed the checklists, and then took 375 s to give B's warning and exit with 0. It
  took 0.5 s for 20 courses, 7 s for 24 and 26 s for 26, so 40 would take days at that rate. Staff who
  stop it never see the warnings for the awards after it.

### Named gaps, for the owner to decide

Each is as README.md or NOTES.md describes it, but could hurt a user.

- **Should `40.000` be refused or warned of for every number fact?** README.md's own example declares
  income as `number from 0`. Then `income >= 0 and income <= 40.000` prints "between 0 and 40.000,
  inclusive" with no warning. The file means forty, and a student may read forty thousand. An earlier
  ticket closed this for whole numbers only.
- **Is it acceptable that a slip in a count can stall the warnings?** `at least 8 of` and `at most 5 of`
  one list, which is a band with its ends swapped, took 7 s for 30 facts. For 40 it was stopped after
  30 s, as was `at least 15 of` or `at most 14 of` 30 facts. Two `or` lists of 1,000 numbers took 170 s.
  Nothing says which award is being searched, and later awards' warnings wait for it.
- **Should a file be able to say that facts exclude each other?** With two yes-or-no facts,
  `freshman and senior` gets no warning, since facts are independent. Staff have to know to declare one
  choice instead.
- **Should look-alike letters count as the same?** A fact can have both "Art" and "Аrt", the second with
  a Cyrillic А. A checklist can then require that a field is "Art" and is not "Аrt", with no warning.

### What was tried

- 10,000 random files with nested `not`, counted groups, ranges, tied and crossed limits, comments and
  CR LF, against a separate model that tries every kind of applicant. The checklists matched word for
  word, and the warnings in kind, place and order. Every clash was impossible, with no spare condition.
- The same files cut short or damaged, with bad UTF-8 and control characters. None crashed, and each
  that was refused got a place and no checklist.
- By hand: facts named `at` or `of`, choices such as "C" and "C#", the largest number, nesting 200
  deep, the same content twice, an award inside another, the program's own output, a link, a pipe, a
  folder and a full disk.
- Size: 20,000 awards took 0.4 s, and a choice of 42,000 ZIP codes 2 s. Bands, caps and tiers of counted
  groups over 20 to 40 facts were instant, apart from the shapes above.
- An `and` of 100,000 different yes-or-no facts prints its checklist, and after about 100 s crashes
  with "The recursion is too deep" and exit code 101. One of 70,000 finishes. That isn't counted as a
  bug, since no office would have such a file.
