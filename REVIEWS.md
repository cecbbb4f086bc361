# Reviews

## 2027-01-08, of 5d2db06

I read the code and its claims, and drove the built page in Chromium. I tried some 130 wordings of addresses and dates, and odd dittos and headings. In the decision's form I tried ticks, "Too early" among 1,200 offers, double clicks, Back and a phone's screen. I tried a correction after a decision, Undo, backups, and records that were cut short or edited by hand. With two tabs I tried a frozen one, one that Back restored, a full browser and saves close together. The largest index had 18,000 entries.

"Kemp's" below is the sample town with the ticket's directory of 1903 and its page, which has Mrs Oddie and Jane at "7" under "HIGH STREET:".

### Bugs, worst first

**1. After a save fails for lack of room, Undo erases what other tabs have saved since.**

- Input: to Kemp's, add "Lodger 1 | 7 High st" and 999 dittos. Nearly fill the browser with 14,000 lines like "Resident 1 | 3 High st" in a directory of 1936, and 3,200 in one of 1937. That's 5,205,312 characters saved.
  1. In tab A, open Mrs Oddie's form, choose The Blue Boar, "Tick all", give the reason "The licence register", and record. A says that the changes couldn't be saved.
  2. In tab B, decide Jane under today's 7 High Street. That fits, and is saved.
  3. In A, press Undo.
- Right: Jane keeps B's decision, or A asks first. The ticket says that a ticked source never loses another tab's decision. When there's room, another tab's save turns Undo off.
- Seen: A never shows B's decision, and Undo stays on. After step 3, Jane's decision and reason are gone from both tabs and from what's saved. Nothing says so, and Undo is off in both tabs.
- Also seen, in a browser filled with other data: after step 2, A's changes still aren't saved once room has been made, until Undo is pressed. If A first removes a directory and adds a source, its Undo saves Jane under The Blue Boar. And if B removes a directory and adds a photograph, A's Undo brings back the directory and erases the photograph.

**2. A range with "No." at both ends loses the houses between, and can be Certain.**

- Input: "No. 3-No. 7 High St", 1950, in Find or as a source. Also "No. 7-No. 9 Mill Lane", 1990, in Find.
- Right: the first is Possible under 3, 4, 5, 6 and 7, since README.md says that a range has every whole number between. The second is Possible under Mill House (7) and Lark Mill (8). "7-9 Mill Lane" and "No. 7 to No. 9 Mill Lane" both give that.
- Seen: the first is under 3 and 7 alone, with a dash or a hyphen. The second is Certain under Mill House, so nobody would be asked.

**3. In a large index, saves up to half a second apart can lose one, though README.md said "a few milliseconds".** One person would seldom be that quick.

- Input: to Kemp's, add 14,000 entries of 1936. In tab A, have Mrs Oddie's form ready with The Blue Boar and "Tick all". In tab B, record Jane under today's 7 High Street. Record in A 0.3 s later.
- Right: Jane stays at 7 High Street, by the ticket's second "must hold".
- Seen: both tabs say "Filed", and Jane is under The Blue Boar. That happened at 0.1, 0.2 and 0.3 s, in one of three tries at 0.5 s, and not at 0.7 s. With 1,000 entries it happened at 0.02 s, and not at 0.05 s. README.md now gives the longer time.

### For the owner to decide

README.md names each of these gaps. I tried them, and each could hurt.

1. **"Tick all" can file a source under a building that had gone.** Add "8 High St" of 1926-30, and another of 1903. Decide the second under The Forge, gone in 1924, with the first ticked. Both are Decided there with no warning, and leave To decide. Should the form mark a source whose address can't mean the chosen building, as it marks "Too early"?
2. **Different addresses can be offered as the same.** "Albert Terrace 9" offers "Albert Terrace 7", and "[Illegible]" of 1950 offers "illegible" of 1903.
3. **Some wordings are Certain under a house that they may not mean,** so nobody is asked. In 1950 these include "Rear of 7 High St", "7 High St (opposite)", "7 High St, Othertown", "Shop 2, High St", "Court 3, High Street", and "Albert Terrace 7" under "HIGH STREET:". "High Street 3 & Mill Lane 4" of 1990 is Certain at 3 Mill Lane.
4. **To decide is slow to open when it's long.** It took 0.8 s for 1,000 sources, 5 s for 5,000, 19 s for 10,000 and 47 s for 15,000.
5. **Two people with the same line count as one.** A second "Smith, J. | 7" on a page is marked "Already entered", and skipped.
6. **"12-14 High St" leaves out 12a,** and "10-9" is read as 10 to 19.
7. **Changes with overlapping dates never settle.** A street renamed in "c. 1900" and 1904 has both names today. Renumberings do it too, which README.md doesn't say. Redate Mill Lane's of 1958 to 1925, and "6 Mill Lane" in 2000 is Possible under two houses.

## 2027-01-08, of 65a020f

The code is the same as in the review above, whose bugs are still open. I looked where it didn't, driving the released page in Chromium:

- Some 50 more dates, 65 more addresses, and odd links to Find and Sources.
- The forms for streets, buildings and renumberings, a list of 1,002 moves, and an empty index.
- Towns of up to 3,000 buildings, large records that can't be read, and the version from before directories (de5828f).
- The proved rules of placing, on 750 sources in 30 drawn towns, against a model that tries every way that the loose dates could fall. They all agreed.

Saving a form untouched changed nothing. An address with odd spaces and marks survived an edit and a backup. An old version that was left open couldn't save over the new one's records.

### Bugs, worst first

**1. "Mid-late 1920s" is read as two years, so a source that straddles a change is Certain.**

- Input: in the sample town, add a source at "3 Station Rd", dated "mid-late 1920s".
- Right: "mid 1920s" is 1923–26 and "late 1920s" is 1926–29, so this is 1923–29. That straddles the renaming of 1926, so by SPEC.md the source is Possible under 3 Old Station Road and 3 Station Road, as it is with either half alone. Or else the date is refused, as "mid to late 1920s" is, since README.md says that one that isn't wholly understood is refused.
- Seen: "Read as 1927–1928". It's Certain under 3 Station Road, isn't under the other house, and never reaches To decide. The years are shown, but nothing warns of them.
- Also seen, in Find: "early-mid 1920s" is 1923–24, and makes the same address Certain under 3 Old Station Road. "6 Mill Lane" in the "mid-late 1920s" is Certain, where "1923-29" gives two buildings. "Early-mid 20th century" is 1930–45, and "mid-late Victorian" is 1883–94.
- Rarer: "1924/25/26" and "1924-25-26" are read as 1924 alone, though there's no 25th month. "3 Station Rd" is then Certain, where "1924-26" gives both houses.

**2. Once a large index can't be read, nothing can be saved again, not even its backup.**

- Input: in a directory of 1936, paste 10,000 lines like "Resident 1 | 3 High st", and keep a copy. That's 2,851,303 characters saved. To stand for damage, cut the last 50 off `archive` in the browser's local storage, and reload. The page says to use Backup to open a copy. Open the good copy, choose Replace, and reload.
- Right: the 10,051 sources are back. They fitted before, and README.md says that a browser keeps some 15,000 entries.
- Seen: "Your changes couldn't be saved on this device", and after the reload it's the sample again. "Start empty", "Restore the sample" and adding one street all fail in the same way. Nothing on the page discards the unreadable records, or says that they're in the way. With 9,000 lines, the copy is restored.

**3. A range with two hyphens loses the houses between.** This is like bug 2 above, with other marks.

- Input: "3--7 High St" or "3 -- 7 High St" in 1965, and "7--9 Mill Lane" in 1990, in Find.
- Right: as with one hyphen or a dash, 3 to 7, and Possible under Mill House and Lark Mill.
- Seen: 3 and 7 alone, and Certain under Mill House. "3  -  7", with two spaces on each side, is also 3 and 7 alone.

### For the owner to decide

1. **Typing in a form lags in a town of real size.** README.md times 500 buildings, where it keeps up. I typed 34 letters in a Note over 7 s. With 1,000 buildings and 10,000 sources they took 16 to 19 s to appear, with 2,000 buildings 29 to 36 s, and with 3,000 buildings and 15,000 sources over a minute. A note can't move any source.
2. **"You can undo this until you leave or reload the page" doesn't hold if another tab saves.** Choose "Start empty" in one tab, and add a street in another. Undo is then off in the first, and without a backup the whole index has gone. That protects the other tab's work, but neither the question nor README.md mentions it.
3. **Unreadable records keep their room for good.** After the 9,000 lines of bug 2 are restored, the damaged ones still take half of the browser's 5 MB, even after "Start empty". Should Backup offer to discard them?
4. **A number with a figure missing is Certain.** In 1965, "1[...] High St" and "1- High St" are Certain under number 1, and "[...]3 High St" under number 3, though each could be 13. Should a gap count as "?" does?
5. **Going back to an older version loses directories,** as README.md warns. One save there left the ostler's "do." Unplaced, and Kemp's gone, with no notice.
6. **A building's form closes without asking if another tab removes the building.** What was typed is lost, even if that tab then presses Undo.
7. **Giving a street a shorter route takes buildings off the map without saying so.** Moving High Street to "West out of town" leaves room for 4 of its 16 plots. The buildings stay in the index.
