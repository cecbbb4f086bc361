# House History Index

A local history room's index for Larkholt, an invented town. It ties photographs and directory entries to the right building, despite renamed streets, renumbered houses and dates as loose as "the 1920s". It runs in the browser, with no server. It's written in Stet, whose pages are experimental, and has been tried only in Chromium.

    stet run --watch    # serves it, and needs Node 22.15 or later
    stet test           # many of the page tests need Chromium
    stet release        # writes site/dist, for a host that answers unknown paths with index.html

## Using it

- **Find** takes an address and a rough date, and shows the buildings that it could have meant. The map's slider shows the names, the numbers and the buildings of each year since 1800.
- **A building's pane** has its addresses over time, its certain and possible sources, and the other buildings that have had one of its addresses.
- **Sources** lists them all and adds new ones. **To decide** has those that the records can't settle. Compare the picture with the candidates, choose one, and say why. Others with the same address can be ticked and decided along with it.
- **Directories** are added and listed in Sources. A directory's screen has its entries in the order entered, and **Paste a page** adds many at once.
- **Streets** is where names, buildings and renumberings are kept. Each form shows which sources would move before you save, and Remove says how many. Try correcting High Street's renumbering from 1903 to 1908.

## Keeping the records

The records are saved in this browser only. The top bar has Undo, Redo, and a backup to download or open.

**If the browser can't save,** the tab keeps its changes, and asks before it's closed or reloaded. Its next change saves them all, if there's room by then.

**If another tab saves meanwhile,** each has work that the other lacks. The tab that couldn't save says so, and refuses every change, including Undo, Redo and replacing the records. Backup can still download its records. Reloading it then goes on from the other tab's.

**If the saved records can't be read,** the page shows the sample. The unreadable ones are kept, even once they're saved over, and Backup offers them as a file until they're discarded there, which needs a yes. If a save fails while they're kept, the page says that they're taking up room. Discarding them keeps the index that's showing, and saves it if it wasn't saved.

**The limits of these rules:**

- Two tabs' work is never merged. Enter the unsaved changes again after reloading, or open the downloaded copy, which replaces the other tab's work.
- The question before a reload is the browser's own, and says only that changes may not be saved.
- Any save in another tab counts, even if that tab then undoes it, unless the saved text ends up just as it was.
- Unreadable records are copied before they're saved over. So if they take more than half of the browser's room, which is some 9,000 entries, nothing can be saved until they're discarded.
- Discarding can't be undone, and doesn't check that they were downloaded. If records have become unreadable more than once, each lot is downloaded by itself, but they're all discarded together.
- The page can't tell what has filled the browser. It points to any unreadable records, however small.

## How an address is read

Find and sources follow the same rules.

1. A number, or a list or range of numbers, belongs to one name only: the name that follows it. The exception is a number that follows a recorded street which has none yet, and is itself followed by a comma or the end, as in "High Street 12, Loamshire". That belongs to that street. Any other number left at the end is ignored, and so is a flat's.
2. An address with several numbered streets, such as "3 High st. & 4 Mill la", means every building that any of them could mean at that date. It can still be Certain, if that's just one.
3. A street with no number of its own means the whole street, but only if the address gives no numbered recorded street and picks out no house by name. A stray name (rule 5) doesn't pick one out.
4. If a number belongs to a name that no street or house in the records has ever had, as in "2 Albert Terrace, Station Road", the source is never Certain. Where it's Possible, the explanation says that part of the address wasn't recognised.
5. A recorded house's name picks out that house if it comes last, or if its street is given too. It's *stray* if it doesn't come last, and no house of that name has ever had an address in a street that's given, as in "The Vicarage & 3 High St" or "Rose Cottage, flat above". A stray name adds every house of that name that could have been standing to whatever else the address means, and the address is never Certain.
6. An address that gives a recorded house's name is never Certain under a building that doesn't have that name, as with "Regal Cinema, 8 High Street" in 1910. Nor is a house Certain if its name comes after some other street, as in "Jellicoe Street, Post Office".
7. An address is never Certain if it has a question mark, or if one of these words comes anywhere before a number: opposite, opp, near, nr, next, beside, behind, adjoining. They count as whole words, in any case, but not as part of a recorded name. Any number in figures counts, even a flat's. The address means the same buildings as it would otherwise.

Where rule 5, 6 or 7 makes an answer Possible, the explanation says why.

A street is recorded under every name that it has ever had, even if it has no buildings. Round brackets, colons and semicolons count as commas, but a semicolon also ends the list of numbers after a street. A list is joined by commas, "&", "and" or "or". A flat is written as "Flat 2", "Apt. No. 2" or "Apartment 2". "Room 2", "Flat B", "Flat Two" (up to twelve), "Flat 2 & 3" and "Flats 1, 2 & 3" count too, at the start or after a comma. "Flat Iron Row" is a name.

A range, such as "3-7", "3 to 7" or "3a-7", has its ends and every whole number between. Any number of hyphens or dashes between two house numbers make one, whatever the spaces, and with or without "No." before either. So "3 -- 7", "No. 3–No. 7" and "3-5-7" are all 3 to 7. A flat's number isn't a house's, so "Flat 2 - No. 7 High St" is just number 7.

**No reading will get every wording right.** "13 (late 7) High Street" gives the 7 to High Street, and "High Street 3 & Mill Lane 4" gives the 3 to Mill Lane. Words with no comma or number between them are one name, as in "High st. & Mill la". So a house's name is seen only when it stands by itself, and not in "3 High St, late of The Vicarage". **"Read as" is the way round.** Edit the source and give it a plain wording, such as "13 High Street", which is looked up in its place. The written address stays as it was.

## How a date is read

- "c. 1900" and "1900?" reach five years either way. "The 1900s" is a decade, and "the 1800s" a century. "Edwardian or late Victorian" has all the years of both.
- "Early", "mid" and "late" are the first, middle and last four tenths of a period. Two of them, in that order, span both, so "mid-late 1920s" is 1923–1929. They may be joined by a hyphen, a dash, a slash, a space, "to", "and" or "or". Any other run of them is refused.
- Three numbers that start with the year, such as "1924/25/26", are refused unless the second could be a month.
- A date that isn't wholly understood is refused.

**The limits of these rules:**

- A date is one run of years, so "early or late 1920s" has the middle years too.
- "1910/11/12" is taken for a day in 1910. Write "1910-12" for the three years.
- **A saved date keeps its years until its record is next saved,** even if its words would now be read differently, and nothing lists such dates. Saving the record's form reads the words again, and shows what would move. If they're refused, they have to be reworded first. Deciding a source doesn't read its date again. Nor does editing a directory's entry, whose date changes when the directory is saved.

## Entering a directory

A directory has a name, a date and an optional shelf mark. Its pages are pasted like this:

    HIGH STREET:
    Oddie, Mrs Ann | 7
    Oddie, Wm., ostler | do.
    :
    Crake, Alf. | 2 Station rd
    Crake, Geo. | 3 do.

**Lines.** Blank lines are skipped, but they count in the lines' numbers.

- A line with a tab or "|" is an *entry*. The first of those divides its title from its address, and the spaces at the ends of each are dropped.
- Any other line that ends in a colon is a *heading*. It lasts until the next heading or the end of the paste. A colon alone just ends it.
- Any other line is a *problem*, and so is an entry with no title or no address.

**Borrowed words.** An entry is looked up by its *full wording*, so the ostler's is "7, HIGH STREET".

1. A last word "do" or "ditto", in any case, with or without a full stop, repeats from the entry above. Alone, it stands for that whole address. Otherwise it stands for the words after that address's last number. Dittos can follow dittos.
2. A ditto never repeats a heading, or reaches back past one, even a colon alone. With nothing to repeat, it's looked up as it stands.
3. Then, under a heading, a comma and the heading are added.

The written address stays "do.". The borrowed words are kept with it, can't be edited, and are shown wherever it is. Searching Sources finds them. "Read as" replaces the whole of the full wording.

**Saving.** An entry is *already entered*, and is skipped, if this directory or an earlier line has the same title, address and borrowed words, letter for letter. An entry whose title has been corrected counts under its pasted title too, so that its page can't double it. A skipped entry still counts as the entry above. Saving needs a new entry and no problems, and is one step for Undo.

**Afterwards,** an entry is a source like any other, but its date and shelf mark are the directory's. Correcting the directory's date previews the moves, and treats decisions as editing a source's date does. Removing a directory removes its entries, after saying how many, and how many have decisions. "Add a similar source" makes an ordinary source, from the written address alone.

**The limits of these rules:**

- Nothing carries over from one paste to the next. Repeat the heading, and start from an entry that isn't a ditto.
- Only a last word is a ditto, and a space or a comma has to come before it. "do. (rear)", "4do." and ditto marks such as 〃 are looked up as they stand. A ditto in a title isn't filled in.
- "9 do." has nothing to repeat after "The Vicarage", "High Street 7" or a bare "7". Under a heading it's then "9 do., HIGH STREET", which could be any house in the street.
- The last number is the last word that starts with a figure, even a flat's or the "2nd" of "2nd floor". A letter or a mark that touches it goes with it, so "4 do." after "2? High st" is "4 High st". After "3 High st. & 4 Mill la", only "Mill la" is repeated.
- A heading is added even to an address that has its own street, and is never judged. "BAKERS:" is added just as "HIGH STREET:" is. End a street's heading with a colon alone before entries that are elsewhere.
- A heading with a tab after it, as a spreadsheet may copy it, is an entry with no address. A third column becomes part of the address.
- Until it's mended, a problem is passed over, so the preview's next ditto repeats the entry before it.
- Two people with the same title, address and borrowed words count as one. An entry that has since been removed is new again if its page is pasted again, and so is one under a heading that's spelled differently.

## Deciding the same address in one go

A decision's form offers the other sources in To decide that have the same address, whatever their kind, date or directory, in To decide's order. One that has a decision isn't offered, even if that's in doubt or set aside. None is ticked at first, and leaving the form asks before it loses any ticks.

"Record the decision" files the opened source and the ticked ones under the chosen building, with the same reason, as one step for Undo. If any were ticked, the notice counts them all. Each then has its own decision, which is watched, changed or withdrawn alone. Sources that are added later aren't affected.

It files all of them or none. So a source from before the chosen building was built is marked "Too early", and nothing can be recorded while one is ticked. One click leaves those out. If another tab decides a source, removes it or changes how it's read, so that it's no longer offered, it loses its tick, and the form says so. If that decision or removal comes too late for the form to show, nothing is filed.

Any other source is marked **"Doesn't fit"** if it's listed under other buildings but not the chosen one, or if the chosen one had surely gone before its earliest year. While any of those is ticked, the form says how many, and one click leaves them out. They can still be filed, to overrule an address on purpose. If another tab makes a ticked source stop fitting too late for the form to mark it, nothing is filed.

**Addresses are the same** if they're read as the same names, each with the same numbers, going by "Read as" or else the full wording. Order and repeats don't count. So "No. 7, High St." is the same as "7" or "7 High st" under "HIGH STREET:", and "11-12" as "12 & 11". These are the same as no other, even one that's written alike:

- An address with no name in it, such as "7". A ditto that had nothing to repeat isn't a name.
- One with a number that the reading ignores, other than a flat's, such as "Albert Terrace 7" if that street isn't recorded.
- One that's unsure by rule 7, with a "?", or a word such as "opposite" before a number.
- One that has such a word and no house number, as in "Opposite the Vicarage". Here too, a word in a recorded name doesn't count.

**The limits of this:**

- The same address needn't be the same house. "7 High St" in 1895 and in 1930 are both offered if they're in To decide, and so are two that give only "Church Walk".
- No mark doesn't mean that a source belongs. One that's Possible under the chosen building has none, though it may be about another. Nor has one that's Unplaced, if the building could have been standing. Look at the dates before "Tick all".
- Only the offered sources are marked, and not the one whose form it is.
- Every name counts, recorded or not. "J. Pike, 7 High St", "The Blue Boar, 7 High St" and "7 High St, Loamshire" each differ from "7 High St". So do a misspelling, and the street's old name. "Read as" is the way round.
- Any other words are a name, so two addresses that say "illegible" are the same.
- A flat's number is ignored here too, so flats 1 and 2 at "7 High St" are the same. "Flat 2 - 7 High St" and "Flat 2 - 9 High St" are the same as well, since both are taken for ranges of flats.
- Two of "Albert Terrace 7" aren't offered together, and nor are two of "7 High St, Larkholt 4". "Read as" is the way round.
- Only the words in rule 7 make an address unsure, and not after its last number. Two of "Rear of 7 High St" are the same, and so are two of "7 High St, near the church".

## The rules, and what's proved

The rules are in site/src/rules, which has no vars or views. "The archive" below means all the records. These gaps apply to every rule:

- **Reading is only tested.** The proofs start from an address that has been read as names and numbers, and a date that has been read as years. Which name a number belongs to, which numbers are ignored or make a range, which spellings count as one name and finding words such as "opposite" are all part of that. So a misread address can be missing from its house, or Certain under another.
- **Keeping the records in the browser is only tested, and so is sharing them between tabs.** The proofs say what a change does to the records that it's given, and not that those are the newest. Another tab's work can be lost if two save at nearly the same time, as Limits says.
- **Undo, Redo and opening a backup replace all the records,** so what's proved of a change doesn't cover them. They can take away a source or a decision.
- **All that's drawn is only tested,** and so is that each screen and field passes the right things to the rules.
- The proofs don't rule out a panic.

**An address is preserved exactly as the source wrote it.** It's proved that a new source's draft passes its address on untouched, however garbled (forms/source_draft.stet), that the archive stores it so, and that no later change alters it (archive.stet). A garbled address gets a separate "Read as".

**An entry's address and borrowed words stay as they were written.** It's proved that its title and address are the two sides of its own line's first divider, less the spaces at their ends (paste.stet). It's also proved that the archive stores the entry as it was read, and that no change alters its address, its borrowed words or its directory, until it or the directory is removed (archive.stet). Which words it borrows is only tested, against a slow model and on examples.

**No pasted entry is lost or doubled.** These are proved (paste.stet, forms/page_draft.stet, archive.stet, pasting.stet):

- Only a blank line is passed over. Any other with a tab or "|" is an entry or a problem. Which of those it is, and what counts as a heading, are only tested.
- Each of a page's entries that the directory lacks is new just once, and no other is.
- A page can be saved exactly when it has a new entry and no problem. The archive then adds just the new ones. If another tab has meanwhile added one of them, or removed the directory, it adds nothing.
- Pasting the same page again then finds nothing new. A pasted line goes on counting as entered, through any correction, until its entry is removed.

The entries' order, the totals, and that the preview draws those same entries are only tested.

**An entry always has its directory's date and shelf mark.** It's proved that every change keeps this so (archive.stet), and a backup that breaks it is refused. It's proved that an entry is placed just as a single source with that date and its full wording would be, given the same "Read as" and decision (pasting.stet). Putting the full wording together is only tested, except that it's proved to lose no question mark.

**A source that straddles a renumbering stays under every possible building until someone decides.** These are proved of a source that's undecided, or whose decision is set aside:

- It's listed once under every building that any of its addresses could mean at its date, and under no other (placement.stet). The addresses that are searched are exactly those that the records give (gazetteer.stet).
- The building that it's really about is among them, however the loose dates really fell (truth.stet). That needs the records to be right, and the source to give the building's street and number, its name (by rule 5), or just its street. A street's name and a number have to be those of the time.
- For each building that it's under, the loose dates could have fallen so that the building stood at that address in one of the source's years (truth.stet).

**A number is used only with the name that it belongs to.** It's proved that an undecided source is under a building only if it gives that building's name, or its street with the number that was read for that street. A street alone counts only if the address picks out no house (truth.stet).

**Nothing is attached to a building that wasn't yet built.** It's proved that a source is never listed under a building whose earliest possible date is after the source's latest, even by a decision (placement.stet).

**Certain means certain.** It's proved that Find's answer, or a source with no decision that counts, is Certain exactly when all of these hold (placement.stet):

- It has one building, which was surely built before the earliest year and surely still stood after the latest.
- The address picks out a house, and not just a street.
- It has no number for a name that the records have never had.
- If it gives any recorded streets, the building has had an address in one of them.
- Every recorded house's name that it gives is the building's own, and isn't stray.
- It has no question mark, and any word such as "opposite" before a number is in a recorded name. That a "?" is noticed is proved from the text itself (truth.stet).

It's Unplaced exactly when it has no building. It's also proved, against the buildings' own records, that a source which names a recorded house is never Certain under a building of another name, or of none (truth.stet).

**A decision is kept, and is looked at again if the records turn against it.** These are proved (archive.stet, placement.stet, truth.stet, index.stet):

- No correction makes, alters or erases a decision. It holds for as long as its building is recorded and could have been built by then, and is otherwise set aside.
- Choosing a building, on this version of the page, takes a source out of To decide. After any correction to the records, or to its reading or date, it's back just while one of these holds:
  - The decision is set aside.
  - The address led to the chosen building when it was chosen, and no longer does.
  - The address doesn't lead to the chosen building, and leads to one that it didn't lead to then.
- So if the records alone would be certain of another house, either the source is in To decide, or the address already led to that house when the choice was made.
- To decide has exactly the sources that are Possible or Unplaced, or whose decision is in doubt.

**Recording a decision changes only the opened source and the ticked ones, and all of them or none.** These are proved, even if the records have changed since the form was drawn (forms/decision_draft.stet, archive.stet):

- They're all filed under the chosen building with the same reason, and nothing else about any source changes. Or else the records stay just as they were.
- **A ticked source never loses a decision that another tab has made.** The proved part is that recording never replaces a ticked source's decision in the records that it's given. Two saves at nearly the same time can still break this rule.
- Recording is refused just when a ticked source has a decision, or a source or the building is no longer in the index, or the building wasn't yet built at one source's date, or a ticked source doesn't fit and wasn't marked.
- **No ticked source is filed under a building that it doesn't fit, unless it was marked.** Whether it fits goes by the records that it's filed in.
- Each gets the decision that it would have got alone, by its own date, going by the records that the form had.

It's also proved that the sources offered are just the others in To decide that have no decision and the same address, in that order (alike.stet), and that "Too early" and "Doesn't fit" go to just the sources described above (fitting.stet). That the form draws those marks, and passes on its own marks and ticks, is only tested. So are its counts, leaving sources out and the one step for Undo.

**A building's pane gathers its sources.** It's proved that the index has each source once, in order of date. A building's certain list has exactly the Certain and Decided sources that are placed there, and its possible list has the rest of them, with none twice (index.stet).

**A correction shows what will move.** It's proved that the preview lists a source exactly when the change would place it differently, with the right place at each end (index.stet), and that saving gives the very records that were previewed, if no other tab has changed them since (archive.stet). A source that's being added or removed isn't a move, and a new one's preview is only tested.

**A change does what was asked, and nothing else.** It's proved just when the archive refuses a change, that a refusal changes nothing, and what every record is afterwards (archive.stet, effects.stet). No change reuses an id, moves a building to another street, or gives it a number from another street's renumbering. Of Undo, Redo and opening a backup, it's proved only that the records which they're handed come back unaltered, and that used ids stay used (archive.stet). That they're handed the right ones is only tested.

It's also proved that the forms pass on what was typed for a source's date and reading, for a directory's date, for when a building was built, and for a renumbering's date and numbers (forms/). The page saves only by a change, by Undo or Redo, by replacing all the records or by discarding unreadable ones, and those last two need a yes first (app.stet). Each save comes after a check for other tabs' saves has passed, though that check is only tested. Those claims about saving rest on Stet's experimental model of a page.

**Checked at run time:** when saved records or a backup are read, each span of years has to be in order, each building's street has to be recorded, each entry has to have a recorded directory's date and shelf mark, and each id has to be below the next. Otherwise they're refused.

**Also only tested:** the rest of the forms, the counts that Remove gives, downloading and opening a backup, which records count as unreadable and that only those are discarded, asking before work is lost, and the explanations.

## Where the brief was silent

- The year is the finest unit. A source from the very year of a renumbering or a renaming straddles it.
- If a building may or may not have been standing, or only the street is given, a source is only possible.
- A street's name or a number that had gone out of use matches nothing, and the source waits to be placed by hand.
- If a correction takes the address away from a decided building, the decision stands but goes back to To decide. A librarian can overrule an address on purpose. That decision goes back only while the address doesn't lead to the chosen building, and leads to one that it didn't lead to at the time. Either is marked as in doubt, and choosing again clears that. If the building turns out not to have been built yet, or is removed, the decision is set aside.
- An older version of the page didn't record where the address led. A decision that it saved without the address's support goes back only if it's set aside, until it's made again. One for a building that only an older way of reading the address offered goes back to To decide.
- A miscopied address can't be edited. Add a similar source, and remove the first. For a directory's entry, remove it and paste its line again, with its heading.
- A building stays on one street, and has one name for its whole life.
- The map has nine fixed routes with plots along them. A street or a building that has none is still indexed.
- Pictures are sketches of a building's front, and a shelf mark points to the original. Scans aren't kept.
- If another tab has changed a record since its form was opened, Save asks before it replaces that change. A renumbering drops its number for a building that another tab has removed.

## Limits

- Only the words in rule 7 make a number unsure. "Rear of 7 High St", "7 High St (opposite)" and "7 High St, Othertown" are Certain under number 7, "Shop 2, High St" under number 2, and "Court 3, High Street" under number 3.
- A number that's given to the wrong name can be Certain too. "Albert Terrace 7" under "HIGH STREET:" is 7 High Street, and "High Street 3 & Mill Lane 4" of 1990 is 3 Mill Lane.
- A missing figure isn't noticed. "1[...] High St" and "1- High St" are Certain under number 1, and "[...]3 High St" under number 3, though each could be 13.
- A house's name beside its own street finds it only in the years when the street had that name. So "Jubilee Villa, Station Road" is Unplaced in 1900, when that was Gallows Lane.
- "12-14" leaves out 12a, and "10-9" or "10--9" is read as 10 to 19, as "12-4" is 12 to 14. An end that has its own "No." is taken whole, so "No. 10-No. 9" is 9 and 10, and "No. 112-No. 14" is 14 to 112.
- Dashes make a range even where a list was meant, so "3-5-7" has 4 and 6 too. A comma or a round bracket beside the dash stops it, and so does a number such as "2nd" or "3bis".
- "Flat 2 - 7 High St" is taken for flats 2 to 7, and so could be any house in the street. With two hyphens or a "No.", the second number is a house's, even in "Flat 1--3, 12 High St".
- Only their dates order a street's renamings. Renamed in "c. 1900" and again in 1904, a street has both names to this day. Renumberings whose dates overlap never settle either. If Mill Lane's of 1958 is redated to 1925, "6 Mill Lane" in 2000 is Possible under two houses.
- "Pulled down: unknown" means by this year. Saving that building in a later year moves the limit up, and the form shows any source that this moves.
- A hand-edited date whose words and years disagree is accepted. Its years are used, and a source's card shows both.
- The choice in a decision's form goes blank if another tab removes the building, or makes it too new. Saving is then refused, with the reason.
- A building's form closes without asking if another tab removes the building. What was typed is lost, even if that tab then presses Undo.
- Giving a street a shorter route takes the buildings that no longer fit off the map, without saying so. They stay in the index.
- A "?" counts even in a recorded name. A name that's both a street's and a house's counts as the house's too, so other houses in that street can only be Possible.
- A preview works out the whole index again. In Chromium, with 3,000 sources and 500 buildings, each edit took about a tenth of a second. In the sample town, a page of 1,000 lines took under a tenth of a second to preview, and the same to save. With 10,000 entries, saving 7,000 of them or previewing a new date for them all took up to 0.3 seconds.
- A form's preview is redone at each letter, even in a note, so typing lags in a large town. With 10,000 sources, 34 letters took up to 19 seconds to appear among 1,000 buildings, and about half a minute among 2,000.
- With 1,000 sources offered, opening a decision's form, "Tick all" and recording each took under 0.2 seconds. With 12,000, each took under a second, and so did marking 6,000 of them and leaving those out.
- To decide draws all its rows. That took a second for 1,000 sources, and 46 seconds for 10,000.
- A browser keeps about 5 MB, which is some 15,000 short entries, or 12,000 that all have decisions.
- A browser has no lock on what's saved. If two tabs save at nearly the same time, one's change can be lost without warning. That was seen 0.02 seconds apart with 1,000 entries, and half a second apart with 14,000.
- Replacing all the records says that it can be undone until the page is left, but any save in another tab turns Undo off. Download a copy first.
- An older version of the page doesn't know directories. If it saves, their entries become ordinary sources and lose their borrowed words, with no notice, so download a copy before going back to one.

## Stet's parts

It uses the starter's look, data_table, zoomable, undo, uploads' file button, icons, and the dialog, toasts, tooltips and combobox widgets. These might have fitted, but were left:

- panes, since the pane and the map have to become one scrolling page on a phone.
- tabs, since a building's certain and possible sources are meant to be seen together.
- menus, since the backup choices need a sentence of explanation and a file button, which suit a dialog.
- shortcuts, since nothing here is done often enough to need a key.
- code_view's CodeField for a pasted page, though it numbers the lines. It keeps the Tab key until Escape is pressed, and in a form Escape means close.
