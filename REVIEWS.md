# Reviews

## 2027-01-08, after "Three quarters of a point for a win"

**No bug was found.** The released page was driven in Chromium, by mouse, keyboard and touch.

- **Scoring.** 70 drawn seasons of up to 40 boats, with many ties, were each tried under three drawn sets
  of rules, and compared with a separate scorer that uses exact fractions. The ranks, totals, margins and
  CSVs agreed, but for the rounding in 2 below. So did the sample's map and strip, under unusual rules.
- **Keeping work.** Nothing was lost by typing a finish and going straight to another control, double
  clicks, two tabs typing in one race, killing the browser, or replacing the season and getting it back by
  Undo and from its file. A file that's empty, cut short or doubled is refused. A saved season that's cut
  short can be downloaded, and a full store is reported.
- **Odd input.** Odd handicaps and years, a season's name with markup and emoji, and six languages in a
  time zone behind UTC.
- **Size.** Enter goes down a fleet of 130. With half the races discarded, a step of the discards' slider
  took 1.6 seconds for 60 boats in 60 races, and 8 seconds for 150 in 100.

### For the owner to decide

None of these breaks a stated rule, but each could mislead or hinder someone.

1. **Should a finish that's far too short be marked, as a long one is?** In the sample, add a stopwatch
   race. Type 52:10 for Firecrest, and 1:12 for Dabchick, meaning an hour and twelve minutes. Dabchick wins
   in 72 seconds, with no remark. README.md names this gap.
2. **Should an exact half always round up?** It goes either way, so a hand check can differ by 0.01. In the
   sample with 2 discards, shares of 20, 15 and 65 give Black Swan exactly 67.725, shown as 67.72. Shares
   of 15, 30 and 55 give it 75.325, shown as 75.33. Margins and duties' credits do the same. No rank changes.
3. **Should a file be refused, or get a warning, if it has something that the page doesn't know?**
   - Give the sample's first proposal 0.75 for a win, so that its margin is 4.35. The page from before this
     ticket opens that file with no warning, shows 4.86, and saves it without the setting. README.md names
     this gap.
   - Edit the sample's file by hand, so that `is_compulsory` is `compulsory`. It opens with no compulsory
     race, and a margin of 6.86 in place of 4.86.
4. **Should a file be refused if two boats have one name?** With Marigold renamed by hand, Patience takes
   the trophy "4.86 points ahead of Patience". README.md names this gap.
5. **Should a refused handicap say why?** 1100 and 0.9524 each get only "This isn't valid.", and the range
   from 0.1 to 5 is never shown. In a German or Dutch browser, 1.043 and 1,044 are both refused as "could
   be two numbers", until a fourth decimal of 0 is added.
6. **Should the limit on shared wins be explained on the page?** With 85 boats in dead heats of every
   size, choosing 0.75 blanks the banner, the standings, the map and the shares' sliders, and says only
   "Something went wrong." Choosing 1 point recovers. README.md names this gap, and no real season is near it.

## 2027-01-08, a second look at the same code

**No bug was found.** This review looked where the one above didn't, on the released page in Chromium.

- **Printing.** Every screen and a logbook went to A4 PDFs, for five seasons from 10 boats in 20 races to 130
  in 12 and 12 in 120. No boat was missing from a screen, nor a race from the calendar or a logbook. The
  sheets that were looked at were whole, in dark mode too.
- **Stale figures.** After each of 569 drawn edits, deletions, changes of rules, Undos and Redos, at three
  widths, the page and a second tab both matched a tab that had just been loaded.
- **The browser.** Nothing was lost or changed by going away and Back, with or without the browser's cache,
  or by typing ten finishes ahead of a slowed page. With storage blocked or full, several changes in a row
  were kept, reported as unsaved, and downloaded. A finish outlasted scrolling away in a fleet of 130.
- **Files and tables.** Files with an impossible setting, handicap, time, date or id were refused, and one
  with a byte-order mark or Windows line ends opened. Names such as =1+1 were escaped in the CSV, and came
  back whole from a season's file. The scorecard, the fleet and the proposals sorted rightly by their figures.
- **Changing an entry.** A race's start was moved, removed and given again, and a double click or a held
  Enter deleted only one thing.

### For the owner to decide

None of these breaks a stated rule. The likeliest to do harm are first, and each begins from the sample
unless it says otherwise.

1. **Should Undo say what it undid, or take back a slider?** Type 19:15:00 for Black Swan in Wednesday 1.
   On Trial, move a share, and press "Undo the last change". The share stays, and the finish is erased, out
   of sight and with no notice. Save a proposal next, and Redo can't bring it back.
2. **Should Retired and Duty be harder to press by mistake?** Each replaces a finish with no notice, though
   the row shows it and Undo takes it back.
   - Type 192500 for Long Shot and press Tab, as in a spreadsheet. Type 192600 for the next boat, and press
     Enter. Long Shot is now retired, and neither time is kept.
   - Press the mouse on Patience's Retired, slide well away and let go. Patience is retired all the same,
     though the same move cancels "Delete this race".
3. **Should scrolling on a phone be able to change the rules?** With emulated touch at 390 wide, a swipe up
   that began on the map didn't scroll, and set the shares to all regatta. One that began on the discards'
   slider scrolled, and changed 2 discards to 12. Undo takes back neither.
4. **Should a season's file hold the rules on trial?** Try "Regatta showdown", so that Jackdaw wins by 3.17,
   and download the season to share it. In another browser it opens with Patience winning by 4.86. Only saved
   proposals travel, and the page doesn't say so.
5. **Should discards show in high-contrast mode?** With forced colors emulated, the scorecard and its key
   lose the stroke through a discard, so nothing shows which results were dropped.
6. **Should two races be able to have one name?** In a new season, add three races, delete Race 1 and add
   another. The form offers "Race 3" again, and saves it.
7. **Should a printed logbook end in blank sheets?** One boat's 20 races, in a drawn season, filled two
   sheets and were followed by two blank ones.
