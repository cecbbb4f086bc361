# Reviews

## 2027-01-08, of 5d2db06

I read the code and its claims, and drove the built page in Chromium. I tried some 130 wordings of addresses and dates, and odd dittos and headings. In the decision's form I tried ticks, "Too early" among 1,200 offers, double clicks, Back and a phone's screen. I tried a correction after a decision, Undo, backups, and records that were cut short or edited by hand. With two tabs I tried a frozen one, one that Back restored, a full browser and saves close together. The largest index had 18,000 entries.

"Kemp's" below is the sample town with the ticket's directory of 1903 and its page, which has Mrs Oddie and Jane at "7" under "HIGH STREET:".

### Bugs, worst first

**1. After a save fails for lack of room, Undo erases what other tabs have saved since.**

- Input: to Kemp's, add "Lodger 1 | 7 High st" and 999 dittos. Nearly fill the browser with 14,000 lines like "Resident 1 | 3 High st" in a directory of 1936, and 3,200 in one of 1937. That's 5,205,312 characters saved.
  1. In tab A, open Mrs Oddie's form, choose The Blue Boar, "Tick all", give the reason "The licence register", and record. A says that the changes couldn't be saved.
  2. In tab B, decide Jane under today's 7 High Street. That fits, and is saved.
  3. In A, press Undo.
- Right: Jane keeps B's decision, or A asks first. The ticket says that a ticked source never loses another tab's decision. When there's room, another tab's save turns Undo off.
- Seen: A never shows B's decision, and Undo stays on. After step 3, Jane's decision and reason are gone from both tabs and from what's saved. Nothing says so, and Undo is off in both tabs.
- Also seen, in a browser filled with other data: after step 2, A's changes still aren't saved once room has been made, until Undo is pressed. If A first removes a directory and adds a source, its Undo saves Jane under The Blue Boar. And if B removes a directory and adds a photograph, A's Undo brings back the directory and erases the photograph.

**2. A range with "No." at both ends loses the houses between, and can be Certain.**

- Input: "No. 3-No. 7 High St", 1950, in Find or as a source. Also "No. 7-No. 9 Mill Lane", 1990, in Find.
- Right: the first is Possible under 3, 4, 5, 6 and 7, since README.md says that a range has every whole number between. The second is Possible under Mill House (7) and Lark Mill (8). "7-9 Mill Lane" and "No. 7 to No. 9 Mill Lane" both give that.
- Seen: the first is under 3 and 7 alone, with a dash or a hyphen. The second is Certain under Mill House, so nobody would be asked.

**3. In a large index, saves up to half a second apart can lose one, though README.md said "a few milliseconds".** One person would seldom be that quick.

- Input: to Kemp's, add 14,000 entries of 1936. In tab A, have Mrs Oddie's form ready with The Blue Boar and "Tick all". In tab B, record Jane under today's 7 High Street. Record in A 0.3 s later.
- Right: Jane stays at 7 High Street, by the ticket's second "must hold".
- Seen: both tabs say "Filed", and Jane is under The Blue Boar. That happened at 0.1, 0.2 and 0.3 s, in one of three tries at 0.5 s, and not at 0.7 s. With 1,000 entries it happened at 0.02 s, and not at 0.05 s. README.md now gives the longer time.

### For the owner to decide

README.md names each of these gaps. I tried them, and each could hurt.

1. **"Tick all" can file a source under a building that had gone.** Add "8 High St" of 1926-30, and another of 1903. Decide the second under The Forge, gone in 1924, with the first ticked. Both are Decided there with no warning, and leave To decide. Should the form mark a source whose address can't mean the chosen building, as it marks "Too early"?
2. **Different addresses can be offered as the same.** "Albert Terrace 9" offers "Albert Terrace 7", and "[Illegible]" of 1950 offers "illegible" of 1903.
3. **Some wordings are Certain under a house that they may not mean,** so nobody is asked. In 1950 these include "Rear of 7 High St", "7 High St (opposite)", "7 High St, Othertown", "Shop 2, High St", "Court 3, High Street", and "Albert Terrace 7" under "HIGH STREET:". "High Street 3 & Mill Lane 4" of 1990 is Certain at 3 Mill Lane.
4. **To decide is slow to open when it's long.** It took 0.8 s for 1,000 sources, 5 s for 5,000, 19 s for 10,000 and 47 s for 15,000.
5. **Two people with the same line count as one.** A second "Smith, J. | 7" on a page is marked "Already entered", and skipped.
6. **"12-14 High St" leaves out 12a,** and "10-9" is read as 10 to 19.
7. **Changes with overlapping dates never settle.** A street renamed in "c. 1900" and 1904 has both names today. Renumberings do it too, which README.md doesn't say. Redate Mill Lane's of 1958 to 1925, and "6 Mill Lane" in 2000 is Possible under two houses.
