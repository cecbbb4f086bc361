# House History Index

This page is a local history room's index for Larkholt, an invented town. Visitors ask about their house, but its address in 1900 may belong to another building today. So the librarian records the streets, buildings and renumberings, and the page works out which building each *source* could be about. A source is a photograph, a directory's entry or another document that gives an address, and its date can be as loose as "the 1920s".

Every source has one of four statuses:

- **Certain** means that the records leave just one building, and nothing in the address casts doubt on it.
- **Possible** means that the records can't settle it, so the source is listed under every building that it could mean.
- **Decided** means that someone has chosen its building.
- **Unplaced** means that no building in the records had that address at that date.

## Starting it

The page runs in a browser, with no server, and saves its records in that browser alone. It's written in Stet, whose pages are experimental, and has been tried only in Chromium. You need Stet, and Node 22.15 or later. Run this in the project's folder, and open the address that it prints.

    stet run --watch

It opens on a sample town. If the records have been changed, Backup in the top bar can download them, and then restore the sample.

1. **Find an address.** In Find, type "7 High Street" under Address, and "1900" under When. The answer is Certain, and it's The Blue Boar, which is number 13 today. Change When to "the 1900s". The answer is now Possible under both today's 7 High Street and The Blue Boar, since the street was renumbered in 1903.
2. **Decide a source.** Open "To decide (10)", and then "Bunting for the fair", which has that same address and date. Its picture shows an inn, so press "It’s this one" under The Blue Boar. Type "The inn sign" under "How do you know?", and press "Record the decision". The source is now Decided, and 9 are left to decide.
3. **Correct a renumbering.** Open Streets, and press Correct beside High Street's renumbering of 1903. Change When to "1908". The form says that 2 sources would move. "The hunt meets on Boxing Day" goes from today's 7 High Street to The Blue Boar, and "The bread van" from today's 3 High Street to number 5. Press Save, and then number 13 in High Street's row of houses, which opens The Blue Boar. The hunt and the bunting are both among its certain sources.

A building's pane also has its addresses over time, its possible sources, and the other buildings that have had one of its addresses. The map's slider shows the names, numbers and buildings of each year since 1800. Sources lists every source and directory, and is where new ones are added. Streets is where names, buildings and renumberings are kept. The top bar has Undo and Redo.

## What is proved, in brief

Stet's prover has checked these for every input:

- No change to the records alters an address that a source wrote.
- A source stays under every building that it could mean until someone decides, and is Certain only by the rule below.
- Nothing is listed under a building that wasn't yet built.
- No correction alters a decision, and a correction's preview has just the sources that saving would move.
- No entry that's read from a pasted page is lost or doubled.

The proofs start from an address that has been read as names and numbers, and a date that has been read as years. That reading is only tested, so a misread address can be missing from its house, or Certain under another. All that the page draws is only tested too, and so are Undo, backups, saving in the browser and sharing the records between tabs. [The proofs in full](#the-proofs-in-full) has the details.

## The rules

Each topic has its own limits among its rules.

### Streets and buildings

- A building stays on one street, and has one name for its whole life. A street counts as recorded under every name that it has ever had, even if it has no buildings.
- The year is the finest unit, so a source from the very year of a renumbering or a renaming straddles it.
- Only their dates put a street's changes in order, so those whose dates overlap never settle. A street renamed in "c. 1900" and again in 1904 has both names to this day. If Mill Lane's renumbering of 1958 is redated to 1925, "6 Mill Lane" in 2000 is Possible under two houses.
- "Pulled down: unknown" means by this year. Saving that building in a later year moves the limit up.
- The map has nine fixed routes, with plots along them. A street or a building that has none is still indexed. Giving a street a shorter route takes the buildings that no longer fit off the map, without saying so.
- Each form shows which sources would move before you save, and Remove says how many. A source that's being added or removed isn't a move.

### Sources

- An address is kept exactly as the source wrote it, and can't be edited. If it was miscopied, add a similar source and remove the first. For a directory's entry, remove it and paste its line again, with its heading.
- **"Read as" is the way round any address that's garbled or misread.** Edit the source and give it a plain wording, such as "13 High Street", which is looked up in its place.
- Pictures are sketches of a building's front, and a shelf mark points to the original. Scans aren't kept.

### How a date is read

- "c. 1900" and "1900?" reach five years either way. "The 1900s" is a decade, and "the 1800s" is a century.
- "Early", "mid" and "late" are the first, middle and last four tenths of a period. Two of them, in that order, span both, so "mid-late 1920s" is 1923–1929. They may be joined by a hyphen, a dash, a slash, a space, "to", "and" or "or". Any other run of them is refused.
- A date is one run of years. So "Edwardian or late Victorian" has all the years of both, and "early or late 1920s" has the middle years too.
- Three numbers that start with the year, such as "1924/25/26", are refused unless the second could be a month. So "1910/11/12" is a day in 1910, and the three years are written "1910-12".
- A date that isn't wholly understood is refused.
- A saved date keeps its years even if its words would be read differently, as in a file that was edited by hand. A source's card shows both, but nothing lists such dates. Saving the record's form reads the words again, and if they're refused, they have to be reworded first. Deciding a source doesn't read its date again, and nor does editing a directory's entry.

### How an address is read

Find and sources follow the same rules. Round brackets, colons and semicolons count as commas.

**Names.** Words with no comma or number between them are one name, as in "High st. & Mill la". So a house's name is seen only when it stands by itself, and not in "3 High St, late of The Vicarage".

**Numbers.** A number, or a list or range of numbers, belongs only to the name that follows it. A list is joined by commas, "&", "and" or "or".

- The exception is a number that follows a recorded street which has none yet, and is itself followed by a comma or the end, as in "High Street 12, Loamshire". That belongs to that street, and a semicolon ends such a list. Any other number that's left at the end is ignored.
- This can give a number to the wrong name, and the answer may still be Certain. "13 (late 7) High Street" gives the 7 to High Street, and "High Street 3 & Mill Lane 4" of 1990 is Certain at 3 Mill Lane. "Albert Terrace 7" under the heading "HIGH STREET:" is 7 High Street.
- A missing figure isn't noticed. "1[...] High St" and "1- High St" are Certain under number 1, and "[...]3 High St" under number 3, though each could be 13.

**Ranges.** A range, such as "3-7", "3 to 7" or "3a-7", has its ends and every whole number between. So "12-14" leaves out 12a.

- Any number of hyphens or dashes between two house numbers make a range, whatever the spaces, and with or without "No." before either. So "3 -- 7", "No. 3–No. 7" and "3-5-7" are all 3 to 7, even if a list was meant. A comma or a round bracket beside the dash stops it, and so does a number such as "2nd" or "3bis".
- The end may leave out its first figures, so "12-4" is 12 to 14, and "10-9" or "10--9" is 10 to 19. An end that has its own "No." is taken whole, so "No. 10-No. 9" is 9 and 10, and "No. 112-No. 14" is 14 to 112.

**Flats.** A flat's number is ignored.

- A flat is written as "Flat 2", "Apt. No. 2" or "Apartment 2". "Room 2", "Flat B", "Flat Two" (up to twelve), "Flat 2 & 3" and "Flats 1, 2 & 3" count too, at the start or after a comma. "Flat Iron Row" is a name.
- "Flat 2 - 7 High St" is taken for flats 2 to 7, and so could be any house in the street. With two hyphens or a "No.", the second number is a house's. So "Flat 2 - No. 7 High St" is just number 7, but "Flat 1--3, 12 High St" is 3 and 12.

### Which buildings an address means

- An address means every building that any of its numbered streets could mean at its date, as with "3 High st. & 4 Mill la". A street's name or a number that had gone out of use matches nothing.
- A recorded house's name picks out that house if it comes last, or if its street is given too. Beside its street, it does so only in the years when the street had that name. So "Jubilee Villa, Station Road" is Unplaced in 1900, when that was Gallows Lane.
- A house's name is *stray* if it doesn't come last, and no house of that name has ever had an address in a street that's given, as in "The Vicarage & 3 High St" or "Rose Cottage, flat above". It picks out no house, but adds every house of that name that could have been standing to whatever else the address means.
- A street with no number of its own means the whole street, but only if the address gives no numbered recorded street and picks out no house by name.
- Nothing is listed under a building whose earliest possible date is after the source's latest, even by a decision.

### When an answer is Certain

Find's answer, or a source with no decision that counts, is Unplaced if its address means no building. It's Certain if all of these hold. Otherwise it's Possible, and the page says why.

1. It means just one building, which was surely built before the earliest year and surely still stood after the latest.
2. The address picks out a house, and not just a street.
3. No number belongs to a name that the records have never had, as one does in "2 Albert Terrace, Station Road".
4. If it gives any recorded streets, the building has had an address in one of them. "Jellicoe Street, Post Office" fails this.
5. Every recorded house's name that it gives is the building's own, and isn't stray. "Regal Cinema, 8 High Street" fails this in 1910. A name that's both a street's and a house's counts as the house's too, so other houses in that street can only be Possible.
6. The address isn't *unsure*. It's unsure if it has a question mark, even in a recorded name. It's also unsure if one of these words comes anywhere before a number in figures, even a flat's: opposite, opp, near, nr, next, beside, behind, adjoining. They count as whole words, in any case, but not as part of a recorded name. An unsure address means the same buildings as it would otherwise.

No other word makes an address unsure, and nor do those after its last number. So "Rear of 7 High St", "7 High St (opposite)" and "7 High St, Othertown" are Certain under number 7, "Shop 2, High St" under number 2, and "Court 3, High Street" under number 3.

### Decisions

To decide has the sources that are Possible or Unplaced, or whose decision is *in doubt*. Choosing a building takes a source out of it, even if the choice overrules the address. A Decided source is among its building's certain sources.

No correction makes, alters or erases a decision. But after a correction to the records, or to the source's reading or date, the decision is in doubt for as long as one of these holds. Choosing again clears that.

- Its building has been removed, or turns out not to have been built yet. The decision is then *set aside*, and doesn't count. In the other two cases it still stands.
- The address led to the chosen building when it was chosen, and no longer does, even if only the way of reading addresses has changed.
- The address doesn't lead to the chosen building, and leads to one that it didn't lead to then. This can't apply to a decision that an older page saved without noting where the address led, until that's made again.

### Deciding the same address in one go

A decision's form offers the other sources in To decide that have the same address, whatever their kind, date or directory, in To decide's order. One that has a decision isn't offered, even if that's in doubt. None is ticked at first, and leaving the form asks before it loses any ticks.

"Record the decision" files the opened source and the ticked ones under the chosen building, with the same reason, as one step for Undo. It files all of them or none, and if any were ticked, the notice counts them all. Each then has its own decision, which is watched, changed or withdrawn alone. Sources that are added later aren't affected.

**Marks.** The offered sources are marked, though the opened one isn't. While any with a mark is ticked, the form says how many, and one click leaves them out.

- "Too early" is for a source from before the chosen building was built. Nothing can be recorded while one is ticked.
- "Doesn't fit" is for any other that's listed under other buildings but not the chosen one, or whose earliest year is after the chosen one had surely gone. It can still be filed, to overrule its address on purpose.
- A source with no mark may still not belong. It may be Possible under the chosen building but about another, or Unplaced while the building could have been standing. So look at the dates before "Tick all".

**Addresses are the same** if they're read as the same names, each with the same numbers, going by "Read as" or else an entry's full wording. Order and repeats don't count. So "No. 7, High St." is the same as "7" or "7 High st" under "HIGH STREET:", and "11-12" as "12 & 11".

- The same address needn't be the same house. "7 High St" in 1895 and in 1930 are the same, and so are two that give only "Church Walk". So are two flats at one address, and "Flat 2 - 7 High St" and "Flat 2 - 9 High St".
- Every name counts, recorded or not. "J. Pike, 7 High St", "The Blue Boar, 7 High St" and "7 High St, Loamshire" each differ from "7 High St", and so do a misspelling and the street's old name. Two addresses that say "illegible" are the same, and so are two of "Rear of 7 High St" or of "7 High St, near the church".

These are the same as no other address, even one that's written alike:

- One with no name in it, such as "7". A ditto that had nothing to repeat isn't a name.
- One with an ignored number other than a flat's, such as "7 High St, Larkholt 4", or "Albert Terrace 7" if that street isn't recorded.
- One that's unsure, or that has a word such as "opposite" and no house number, as in "Opposite the Vicarage". Here too, a word in a recorded name doesn't count.

### Directories

A directory has a name, a date and an optional shelf mark. Its screen has its entries in the order entered, and "Paste a page" adds many at once:

    HIGH STREET:
    Oddie, Mrs Ann | 7
    Oddie, Wm., ostler | do.
    :
    Crake, Alf. | 2 Station rd
    Crake, Geo. | 3 do.

**Lines.** Blank lines are skipped, but they count in the lines' numbers.

- A line with a tab or "|" is an *entry*. The first of those divides its title from its address, and the spaces at the ends of each are dropped. So a spreadsheet's third column becomes part of the address, and a heading with a tab after it is an entry with no address.
- Any other line that ends in a colon is a *heading*. It lasts until the next heading or the end of the paste. A colon alone just ends it.
- Any other line is a *problem*, and so is an entry with no title or no address. Until it's mended, the preview's next ditto passes over it.

**Borrowed words.** An entry is looked up by its *full wording*, so the ostler's is "7, HIGH STREET". Its written address stays "do.". The borrowed words are kept with that, can't be edited, are shown wherever it is, and are found by searching Sources. "Read as" replaces the whole of the full wording.

- A *ditto* is an address's last word "do" or "ditto", in any case, with or without a full stop. Alone, it stands for the whole address of the entry above. After a space or a comma, it stands for the words after that address's last number. Dittos can follow dittos. "do. (rear)", "4do." and marks such as 〃 aren't dittos, and one in a title isn't filled in.
- The last number is the last word that starts with a figure, even a flat's or the "2nd" of "2nd floor". A letter or punctuation that touches it goes with it, so "4 do." after "2? High st" is "4 High st". After "3 High st. & 4 Mill la", only "Mill la" is repeated.
- A ditto never repeats a heading, or reaches back past one, even a colon alone. With nothing to repeat, it's looked up as it stands, as "9 do." is after "The Vicarage", "High Street 7" or a bare "7". Under a heading that's "9 do., HIGH STREET", which could be any house in the street.
- Under a heading, a comma and the heading are then added, even to an address that has its own street. "BAKERS:" is added just as "HIGH STREET:" is. So end a street's heading with a colon alone before entries that are elsewhere.
- Nothing carries over from one paste to the next. Repeat the heading, and start from an entry that isn't a ditto.

**Saving a page** needs a new entry and no problems, and is one step for Undo. An entry is *already entered*, and is skipped, if this directory or an earlier line has the same title, address and borrowed words, letter for letter. So two people with the same line count as one.

- A skipped entry still counts as the entry above.
- An entry whose title has been corrected counts under its pasted title too, so that its page can't double it.
- An entry that has been removed is new again, and so is one under a heading that's spelled differently.

**Afterwards,** an entry is a source like any other, but its date and shelf mark are always the directory's. Correcting the directory's date is like correcting each entry's. Removing a directory removes its entries, after saying how many there are, and how many have decisions. "Add a similar source" makes an ordinary source, from the written address alone.

### Saving and backups

Backup downloads the records, or replaces them all with a copy, the sample or an empty index. Replacing them needs a yes.

**If the browser can't save,** the tab keeps its changes, and its next change saves them all if there's room by then. The browser asks before the tab is closed or reloaded, though it says only that changes may not be saved.

**Saved records and backups are checked as they're read.** Each span of years has to be in order, each building's street has to be recorded, each entry has to have a recorded directory's date and shelf mark, and each id has to be below the next. Otherwise they're refused.

**If the saved records can't be read,** the page shows the sample. The unreadable ones are kept, even once they're saved over, and Backup offers each lot of them as a file.

- They're copied before they're saved over. So if they take more than half of the browser's room, which is some 9,000 entries, nothing can be saved until they're discarded.
- If a save fails while any are kept, the page says that they're taking up room, however small they are.
- Backup discards them all together, after a yes. That can't be undone, and doesn't check that they were downloaded. It keeps the index that's showing, and saves it if it wasn't saved.

**Download a copy before going back to a version of the page that has no directories.** If that saves, their entries become ordinary sources and lose their borrowed words, with no notice.

### Two tabs

- Any save in another tab turns Undo off, even after replacing all the records, whose question says that it can be undone until the page is left. So download a copy first.
- If another tab has changed a record since its form was opened, Save asks before it replaces that change.
- If another tab removes a building, a renumbering drops its number for it. The building's own form closes without asking, and what was typed is lost, even if that tab then presses Undo.
- If another tab removes the building that's chosen in a decision's form, or makes it too new, the choice goes blank. Recording is then refused, with the reason.
- If another tab decides an offered source, removes it or changes how it's read, so that it's no longer offered, it loses its tick, and the form says so. Nothing is filed if a ticked source is decided, is removed or stops fitting too late for the form to show that.
- If another tab adds one of a page's new entries too late for the preview to show that, or removes the directory, none is added.
- If one tab couldn't save and another then does, each has work that the other lacks, and the two are never merged. Any save counts, even one that's undone, unless the saved text ends up just as it was. The first tab says so, and refuses every change, including Undo, Redo and replacing the records. Download its records from Backup, and reload to go on from the other tab's. Then enter the unsaved changes again, or open that copy, which replaces the other tab's work.
- A browser has no lock on what's saved. If two tabs save at nearly the same time, one's change can be lost without warning, even a decision. That can happen 0.02 seconds apart with 1,000 entries, and half a second apart with 14,000.

### Size and speed

- A browser keeps about 5 MB, which is some 15,000 short entries, or 12,000 that all have decisions.
- A form's preview works out the whole index again at each letter, even in a note. That takes about a tenth of a second with 3,000 sources and 500 buildings. With 10,000 sources, 34 letters take up to 19 seconds to appear among 1,000 buildings, and about half a minute among 2,000.
- In the sample town, a page of 1,000 lines takes under a tenth of a second to preview or to save. With 12,000 entries, each of those takes about half a second, and previewing a new date for them all takes less.
- With 1,000 sources offered, each step of deciding takes under 0.2 seconds. With 12,000, each takes under a second, even leaving out 6,000.
- To decide draws all its rows. That takes a second for 1,000 sources, and 46 seconds for 10,000.

## The proofs in full

The files are in site/src/rules, unless a folder is given. A proof says what a change does to the records that it's given, and not that those are the newest. Undo, Redo and opening a backup replace all the records, so what's proved of a change doesn't cover them, and they can take away a source or a decision. The proofs are about calls that return, so they don't rule out a panic. Splitting an address into names and numbers is the exception, and is proved to end without one (address.stet). Each item below is proved, apart from what it says is only tested.

- **Written addresses.** A new source's address is passed on and stored untouched. No change alters it, or an entry's borrowed words or directory (forms/source_draft.stet, archive.stet).
- **Reading.** A "?" is noticed in the text itself, and an entry's full wording loses none (truth.stet, borrowing.stet). The rest of reading dates and addresses is only tested, including which spellings are one name, finding words such as "opposite", which words an entry borrows and putting its full wording together.
- **Which buildings.** Unless a decision counts, a source is once under each building that it could mean, and under no other. The addresses that are searched are just those that the records give. Nothing is under a building that wasn't yet built (placement.stet, gazetteer.stet). The explanations are only tested.
- **The true building** is among those, however the loose dates really fell. That needs the records to be right, and the source to give the building's street and number of the time, its name, or just its street. Each listed building could have stood at that address in one of the source's years, and none is listed by a number that was read for another name (truth.stet).
- **Certain.** An answer is Certain exactly when the six conditions hold, and Unplaced exactly when it has no building (placement.stet). By the buildings' own records, a source that names a recorded house is never Certain under a building without that name (truth.stet).
- **Decisions** follow [their rules](#decisions). So if the records alone would be certain of another house, either the source is in To decide, or the address already led to that house when the choice was made (archive.stet, placement.stet, index.stet, truth.stet).
- **Deciding in one go.** The offers, their order and their marks follow the rules (alike.stet, fitting.stet). Recording files the opened and ticked sources or none, and changes nothing else. Each gets the decision that it would have got alone, by its own date and the records that the form had. Going by the records that they're filed in, it's refused just when a source or the building has gone, the building wasn't yet built at one's date, or a ticked source has a decision, or doesn't fit and wasn't marked (forms/decision_draft.stet, archive.stet). That the form draws the marks and passes on its own marks and ticks is only tested. So are its counts, leaving sources out and the one step for Undo.
- **Pasting.** Only a blank line is passed over, and one with a tab or "|" is an entry or a problem. An entry's title and address are the two sides of its own line. Each entry that the directory lacks is new just once, and no other is. A page can be saved just when the rules say, and only its new entries are stored, as they were read. Pasting it again finds nothing new, and a line stays entered through any correction until its entry is removed (paste.stet, forms/page_draft.stet, archive.stet, directory_proofs.stet). What counts as a problem or a heading is only tested. So are the entries' order, the totals, and that the preview draws those same entries.
- **An entry** has its directory's date and shelf mark after every change. It's placed as a single source with that date and its full wording would be, given the same "Read as" and decision (archive.stet, directory_proofs.stet).
- **The index** has each source once, in order of date. A building's certain list has just its Certain and Decided sources, and its possible list has the rest, with none twice (index.stet).
- **A preview** lists a source exactly when the change would place it differently, with the right place at each end. Saving gives the records that were previewed, if no other tab has changed them (index.stet, archive.stet). A new source's preview, and the counts that Remove gives, are only tested.
- **A change** is refused just when effects.stet says, and then changes nothing. Otherwise it leaves every record as that file says. No change reuses an id, moves a building to another street, or gives it a number from another street's renumbering (archive.stet).
- **The forms** pass on what was typed for a source's date and reading, a directory's date, when a building was built, and a renumbering's date and numbers (forms/). The rest of them is only tested. So is asking before work is lost, and that each screen and field passes the right things to the rules.
- **Undo, Redo and opening a backup** bring back the records that they're handed unaltered, and used ids stay used (archive.stet). That they're handed the right ones is only tested, and so is downloading and opening a backup.
- **Saving.** The page saves only by a change, Undo, Redo, replacing all the records or discarding unreadable ones. Those last two need a yes first, and each save comes after a check for other tabs' saves has passed. These claims rest on Stet's experimental model of a page (site/src/app.stet). The check itself is only tested, and so are which records count as unreadable and that only those are discarded.

## For the next programmer

    stet test           # many of the page tests need Chromium
    stet prove
    stet release        # writes site/dist, for a host that answers unknown paths with index.html

In site/src, rules/ has the rules, with no vars or views. There an *archive* is all the records, and a *town* is just its streets, buildings and renumberings. records.stet has the page's archive and Undo, saving.stet keeps that in the browser among other tabs, and unreadable.stet looks after records that can't be read. The views are in screens/, forms/, parts/ and map/, and the page tests share the helpers in visit.tests.

effects.stet, truth.stet and the tests' slow models say again what the code does, on purpose. Keep them apart from it, so that one slip can't change both.

The page uses Stet's starter look, data_table, zoomable, undo, uploads' file button, icons, and the dialog, toasts, tooltips and combobox widgets. These parts might have fitted, but were left:

- panes, since the pane and the map have to become one scrolling page on a phone.
- tabs, since a building's certain and possible sources are meant to be seen together.
- menus, since the backup choices need a sentence of explanation and a file button, which suit a dialog.
- shortcuts, since nothing here is done often enough to need a key.
- code_view's CodeField for a pasted page, though it numbers the lines. It keeps the Tab key until Escape is pressed, and in a form Escape means close.
