# Club Championship Scoring Trial

Does a yacht club's championship reward speed, or merely turning up? This page is for the committee that
has to decide. The secretary enters a season's finish times and handicaps. The committee then tries other
rules, and sees who would have taken the trophy and by what margin.

The page opens on a made-up season. It has no server, and keeps everything in the browser.

## Running it

It's written in Stet, whose pages are experimental. Run these from the project's folder.

    stet run --watch    # serves the page at http://127.0.0.1:8080
    stet release        # writes the site to site/dist, for any web host
    stet test           # runs the tests, which need Chromium
    stet prove          # proves the claims

## An example

This enters a season of three races, and compares two proposals for scoring it. The lowest total wins.

1. On **Trial**, press **Try** beside "This year's rules", so that you begin from the usual settings.
2. In the **Season** menu, choose **Start a new season…**, and save it as Frostbite.
3. On **Fleet**, press **Add a boat** for each of the three boats below, and give its name and handicap.
4. On **Races**, press **Add a race**, and save the form as it is. That makes an evening race that's timed
   by stopwatch. Type each boat's finish, and press Enter after each. Do the same for the other two races.

   | Boat     | Handicap | Race 1  | Race 2  | Race 3           |
   |----------|----------|---------|---------|------------------|
   | Hare     | 1.2      | 40:00   | 41:00   | (leave it blank) |
   | Heron    | 1        | 51:00   | 52:00   | DUTY             |
   | Tortoise | 0.8      | 1:02:30 | 1:05:00 | 1:04:00          |

5. On **Trial**, slide **Discards per boat** to 0. Press **Save as a proposal**, and name it "Every race".
6. Slide the discards to 1, and save that as "One discard".

The proposals now show that one discard decides the trophy.

| Proposal    | Trophy   | Margin                |
|-------------|----------|-----------------------|
| Every race  | Tortoise | 0.5 points over Hare  |
| One discard | Hare     | 1 point over Tortoise |

Hare scores 1 and 1, and then 4 for staying at home. Tortoise scores 2, then 2.5 for a tie with Heron, and
then 1. Heron scores 3 and 2.5, and gets their average of 2.75 for running the last race. So Tortoise wins
with 5.5 to Hare's 6, until Hare can drop the absence and wins with 2 to Tortoise's 3.

## The screens

- **Trial** has the rules on trial, the standings and the proposals. Three sliders share the championship's
  importance among the evening, weekend and regatta races. You can also drag the ring over the trophy map,
  which is colored by who would win. Pick a boat to open its logbook, which gives its average place and how
  its total was reached, and can credit a missed start as a duty.
- **Scorecard** has every boat's points in every race, and downloads them as CSV.
- **Races** is where finishes are typed, and races are made compulsory.
- **Fleet** has the boats and their handicaps.
- **The Season menu** starts your own season, and downloads or opens one as a file.

## Rules that must always hold

1. Boats tied on corrected time share the points for their places equally.
2. A compulsory race is never discarded.
3. A sailor who missed a race to run it gets the average of their sailed results, with other such
   credits left out.
4. Totals are added up and compared exactly, and are only rounded to be shown.
5. A boat that hasn't qualified never takes the trophy, or sets the margin.
6. No button takes a finish away without a notice.
7. Scrolling never changes the rules on trial.
8. A season that an earlier version of the page saved still opens.

## How a season is scored

Clubs differ over the rules that are marked **Check**, so compare those with your own sailing instructions.
The settings that are named in italics can be changed on Trial, and are saved with each proposal.

### Times and places

- **Check.** Corrected time is elapsed time times the handicap, to the nearest second. A handicap is a
  factor from 0.1 to 5, and a boat has one for the whole season.
- **Check.** Each place after the first scores its number. A race that nobody finished isn't scored.
- *A win scores* 1 point as usual, or 0.75, so that a first and a third beat two seconds. That holds even
  for a race's only finisher. Weights, discards and a duty's average work from those points, but a boat's
  average place counts a win as a first place either way.
- With 0.75, two boats that tie for first get 1.375 each, and three get a third of 5.75. Those show as 1.38
  and 1.92.

### Retirements, absences and duties

- **Check.** Retiring scores the starters plus one. Starters are the boats that finished or retired. There's
  no code for a disqualification, so enter one as a retirement.
- *An absence costs* the fleet plus one as usual, or that race's starters plus two. The fleet includes any
  boat that never sailed.
- A retirement is a sailed result, so it goes into a duty's average. A duty gets that average even where an
  absence would cost less.
- **Check.** Sailed results include discarded ones, from every kind of race, but not absences. A sailor who
  never sailed has no average, so their duty scores as an absence would. A duty's credit is weighted and
  discarded like any other result.

### Shares and discards

- **Check.** A kind's share is spread evenly over its races, and scaled so that the average race counts once.
  The share of a kind that has no races is left out.
- A race whose kind has a 0% share has no weight. It counts for nothing even if it's compulsory, and is never
  marked as discarded.
- A discard takes the result that costs a boat most after weighting, since that gives each boat its best
  total. That may be a good place in a heavy race, and not an absence from a light one.
- **Check.** One race that has weight always stays, however many discards are allowed.
- *Absences may be discarded* as usual, unless that's turned off. Then a boat discards the costliest of its
  other results, and fewer if it runs out. Those include retirements, and duties with or without an average.

### Qualifying

- *Races to qualify* is usually 0, and its slider goes up to the number of scored races. A boat qualifies if
  it turned up to at least that many. A finish or a retirement in a scored race counts, even if it's
  discarded or has no weight.
- *Duties count toward qualifying* as usual, unless that's turned off.
- The number may be higher than the season allows, since a season can shrink, and a file that has such a
  number is accepted. It stays as it was set, and is shown, until moving its slider brings it back to the
  number of scored races or fewer.
- A boat that hasn't qualified is NQ. It keeps its places in each race, its points and its total.
- The standings, the scorecard and the CSV list the NQ boats last, lowest total first, with "NQ" for a rank.
  The standings and the logbook say how far short such a boat is. The banner never draws it ahead of a
  qualified boat.
- In "Speed, or turning up?", an NQ boat is behind every qualified boat, and level with another NQ boat.
  Turnout there always includes duties.

### The trophy and the proposals

- Ranks, the trophy and the margin are decided among the qualified boats alone. A sole qualifier wins, with
  no margin.
- If there's no qualifier, the banner, the map and a proposal's row say "No boat qualifies", and the totals
  are still listed. They don't say so until a race has been scored, and until then the banner says what to
  enter.
- **Check.** Boats whose totals are equal before rounding share a rank, or the trophy. There's no countback.
  The banner draws such boats in line, so that each is seen.
- An exact half rounds up in every figure that's shown to two decimals, on screen, on paper and in the CSV.
  A margin is rounded after the subtraction, so it may be 0.01 off the difference of the totals as shown.
- A proposal's winner and margin come from its own settings, and it's only "On trial" when they all match.
  Its row, the form that saves it and the scorecard's heading say each setting that isn't usual.
- The standings show the places that each boat gains or loses against a chosen proposal, unless the boat is
  NQ under either set of rules.

## How the page behaves

### Typing handicaps and finishes

- A handicap keeps three decimal places. In any language, a point or a comma is its decimal mark. The form
  says if one isn't a number, is outside 0.1 to 5, or needs more places. One with both of the last two faults
  is refused for its range.
- A race that has a start takes finishes by the 24-hour clock, with 25:10 for 1:10 the next day. One that has
  no start takes them from a stopwatch.
- Times are whole seconds, so 52:10.45 is refused. Any time under 1,000 hours is taken, so a stopwatch's
  52.10.45 is saved as 52:10:45.
- RET or DNF is a retirement, and DUTY or OOD is a duty. DNS, DNC or a blank is an absence.
- A finish whose elapsed time is 12 hours or more is saved and scored, since some races run overnight, but
  its row says "12 hours or more". Trial and Scorecard each have a note that names those races and opens
  them, even if the result is discarded or has no weight.
- Tab saves a finish and goes to the next boat's, and Shift+Tab to the one before. From the last or the
  first, they go on to the page's other controls. They skip the Retired and Duty buttons. A slip stays in
  its field with its reason, and Tab goes on, though Enter doesn't.
- When Retired or Duty replaces a finish, the notice names the boat, quotes the time and offers Undo. A
  double click on a finish's button counts once, and a press that slides off it does nothing. A click or a
  tap first enters any finish that was being typed, and counts even if that finish gets a mark.

### Changing a race's start

- Correcting a start keeps each finish where it was on the clock. It's refused if a finish would no longer
  follow the start, or would take 1,000 hours or more.
- Only when a stopwatch race that has finishes is given a start does its form ask whether they're clock
  times or elapsed times. It won't save until it's told.
- With clock times, each Finish reads as it did, and with elapsed times each Elapsed does. The answer goes
  for all the race's finishes, even one that another tab enters while the form is open. One Undo takes the
  whole edit back.
- If a clock time wouldn't follow the start, the whole edit is refused, and the first such boat is named.
  A stopwatch race reads 19:22 as 0:19:22, so a clock time that had no seconds has to be typed again.

### Undo

- The season's last 100 changes can be undone, until the page is reloaded or another tab changes it. Undo
  and Redo never change the rules on trial.
- Each gives a notice, on any screen, that names the boat, race, proposal or season, and for a result both
  the boat and the race. Undo's notice offers Redo, and stays until it's dismissed or the season next changes.

### Saving, files and other tabs

- The browser keeps one season. It's saved at each change, where it outlasts a crash of the browser. If
  what's saved can't be read, it can be downloaded as it is, until the next change takes its place.
- Rules or proposals that were saved without one of the five settings get its usual value. A file with an
  impossible setting is refused.
- The CSV is in the order of the standings, however the scorecard is sorted. A discard there is in square
  brackets, and a name that a spreadsheet would take for a formula has an apostrophe before it.
- The form for a boat, a race or the season's name won't save if another tab has changed or removed what
  it holds.
- A tab that was asleep may show an old season. Asked for a change, it catches up and says so instead.
- If a finish's field goes with text that wasn't saved, a notice quotes it.
- The browser asks before the page is left with such text, an open form, or a season that it had no room
  to save. A phone may not ask.

### Touch, layout and printing

- A swipe up or down scrolls wherever it begins, unless that's on the map's ring or within a fingertip of
  it, where a drag moves the ring in any direction. A tap or a sideways drag sets a slider or the map. A
  touch that stops a scroll doesn't, and nor do two fingers at once.
- At any width from 360 pixels up, the name of a boat, a sailor or a race is shown whole, on as many lines
  as it needs. Only the scorecard's races scroll sideways, and its boats' names stay in view. A name that
  has no room on the trophy map is only in the map's legend.
- Each column of figures has its label at its head. Where rows become cards, each figure has that label
  beside or above it. In the scorecard, a boat's rank shares the column of its name.
- The list of races says how many there are, and marks the open one. It scrolls to that race when it's
  opened or moves, or the list changes size.
- Each screen prints within 718 pixels, which is upright A4 inside its margins, with points at least 10
  pixels in size. The printed scorecard has the races in blocks of ten, each with its races' headings, and
  the boats' names and their totals for the whole season.

## Limits

- The map tries the shares in steps of 2%, and the sliders move by 1%. So on a border, believe the standings.
- The map is redrawn when the discards or one of the five settings change. That took about 50 ms for the
  sample, and half a second for 60 boats in 60 races, or 1.6 seconds with half of them discarded. The
  scorecard, with the hidden copy that's printed, took about 0.8 seconds to open at that size.
- A win of 0.75 that's shared is kept as an exact fraction. There's room for that however 60 boats tie in 60
  races. A larger season could run out, if one boat were in many dead heats for first, of different sizes and
  dozens of boats each. Scoring with 0.75 then stops with an error, but the season opens, and can be scored
  with 1 point for a win.
- A finish that's wrong, but under 12 hours, gets no remark.
- A season's file holds its proposals, but not the rules on trial. So it may open elsewhere with another
  winner, unless those rules are saved as a proposal and tried there.
- A file's unknown fields are ignored, even one that's only misspelled. So an older version of the page opens
  a newer file, but ignores the settings that it doesn't have, and drops them if it saves.
- Two races may share a name. A file that was edited by hand may also give two boats one name, or leave a
  name blank, as no form would.
- The room that a name needs on the map is an estimate, so in a wide font two names there may touch.
- High-contrast mode hides the stroke through a discard.
- A printed logbook may end in blank sheets.
- The page has only been tried in Chromium. Touch has only been emulated, and not tried on a phone.

## What's proved

A proof holds for every season, where a test only tries some. The claims are in site/src/rules, and lead
from a season's entries to its winner. These two gaps apply to all of them.

- They say that an answer is right, and not that there always is one. Scoring stops with an error if its
  numbers grow too large, as Limits describes. That an ordinary season never gets there is only tested.
- They're about the scoring, and not the page. It's only tested that the page uses the newest season and
  the right rules, asks for the right change, and shows what comes back.

### Points

- Each race that one of the fleet finished is scored once, and no other is. They're listed by date.
- A corrected time is the boat's own time by its own handicap, to the nearest second.
- First place is worth 1 or 0.75, as it's set, and each other place its number. A finisher gets what its
  place is worth, and tied boats get equal points, which add up to what their places are worth. Retiring
  scores the starters plus one, and an absence the fleet plus one or the starters plus two, as it's set.
- In any one race, whatever the settings, a lower corrected time scores fewer points than a higher one. A
  finish scores fewer than a retirement, and a retirement fewer than an absence.
- Changing a win from 1 point to 0.75 lowers the points of each race's winner, or joint winners. No other
  finish, retirement or absence changes.
- A duty gets exactly the average of the boat's finishes and retirements, if it has any. Crediting it
  changes no other result, and no result scores zero.
- Every boat's results are scored in those ways, against the whole fleet. The limit on shared wins never
  applies when a win scores 1 point.

### Totals

- Changing one share gives it the value that was asked for. If the other two had anything, they divide
  the rest in the proportion that they had, to the nearest percent. A slider works from the shares as they
  were before it began to move, which is only tested.
- Each kind's races weigh the same, and together weigh in proportion to its share.
- A boat's total is exactly its weighted points from every compulsory race, and from each other race
  that it keeps. Looking up the points that go with the chosen settings for a win and an absence is only
  tested.
- No compulsory race is marked as discarded, nor one with no weight, nor an absence if they have to stay.
- A boat discards just as many results as the rules allow, unless it runs out of those that may go, or is
  down to its last race that has weight. They're the costliest after weighting, and no other choice of
  that many or fewer would give it a lower total.
- If any race has weight, no boat's total is zero.

### Qualifying

- A boat qualifies just when its finishes and retirements in scored races, with its duties if they count,
  come to the races to qualify or more.
- The races to qualify, and whether duties count toward them, change no boat's points, total or discards.
- What a win scores doesn't change who qualifies.
- A boat that falls short is never a winner or a runner-up, so it sets no margin.

### The trophy

- The standings list each boat once, with its own rank, total, points, weights, discards and count of
  races toward qualifying. The qualified boats come first, by rank, and then the others, lowest total
  first. They're empty if no race has weight.
- A qualified boat's rank is one more than the number of qualified boats whose exact totals are lower.
  No other boat has a rank.
- If there are standings and a boat qualifies, there's a winner. The winners are just the qualified boats
  with the lowest total, and the runners-up just those with the next lowest. The margin is a runner-up's
  total in the standings, less a winner's.
- The trophy map tries every division of the shares in steps of 2%. It gives each to the boat that would
  win outright, or to nobody if no boat would. The strip does the same for each number of discards.
- In "Speed, or turning up?", the pairs are counted rightly from each boat's average place, turnout and
  rank, with an NQ boat behind each qualified one. Working out the average place and turnout is only tested.

### Rounding

- The totals, points, weights and margin in the standings and the verdict are exact.
- Rounding any figure gives the nearest hundredth, or the nearest tenth on the axis of average places, and
  the higher one at a half. Multiplying a race's points by its weight for the logbook, and writing out the
  digits, are only tested.

### Long finishes

- Every race in which one of the fleet took 12 hours or more is found for the note, and no other is.

### Changes to a season

- Entering a result changes that boat's entry in that race, and nothing else. Adding, changing or
  removing a boat, a race or a proposal leaves the others alone, but a boat's results go with it.
- No two boats have one id, and nor do two races or two proposals. An id for a new boat has no old results.
- Changing a start from one time to another keeps each finish where it was on the clock. It's refused
  just when a finish would no longer follow the start, or would take 1,000 hours or more.
- When a stopwatch race that has finishes is given a start, its times are kept as clock times or as elapsed
  times, whichever was chosen. Retirements, duties and absences stay. It's refused just when neither was
  chosen, or a clock time wouldn't follow the start. If the refusal names a boat, that boat has such a time.

## What's checked as it runs

The shares add up to 100, and each handicap and time is in its range. A season that's read from the
browser or a file is refused if it breaks one of those, has a setting that isn't among its choices, needs
races to qualify that aren't a whole number from 0 up, or repeats an id in one of its lists.

## What's only tested

- The figures' digits, the ranks, the winners, the map, and each boat's average place and turnout are
  compared with those of a slow, separate scorer in site/src/rules/pencil.tests. Most seasons for that are
  drawn with up to nine boats of mixed handicaps. A test sees that they have ties from rounding, two ties in
  one race, shared trophies, an NQ boat with the lowest total, three boats sharing a win of 0.75 and the like.
- The same scorer checks the sample's totals and margin in all 231 divisions in steps of 5%, and the page's
  figures for 60 boats in 60 races. It checks 60 boats in dead heats of every size with 0.75 for a win, and
  85 with 1 point.
- Seasons that were saved before the settings about turning up, or before the one for a win, are opened
  again. They're kept in site/src/old_files, with the CSVs that the page wrote for them then.
- Tests cover the reading of typed times and handicaps, how two shares that had nothing follow a slider, and
  that the map tries no division twice.
- All that the page draws and does is only tested. That includes the example above, saving, undo, files, two
  tabs at once, where the banner draws each boat, the places gained or lost, and that the open race is in
  sight. Most of these tests read the figures back from a season that's worked by hand in
  site/src/rules/examples.tests.
- Every button on Races and Fleet is pressed, to see that none takes a finish without a notice. Each kind of
  change is undone and redone, to see that it's named. Drawn swipes have to leave the rules alone.
- Names, labels and tables are measured at both ends of each layout, from 360 to 1920 pixels. A card's label
  is drawn by the data table's styles and can't be measured, so there the tests check that it has room.
- What's printed is measured against the paper's width, with each result under its race and beside its boat.

Three things were only tried by hand.

- The season outlasts a crash of the browser. The tests only check where it's saved.
- A touch that stops a scroll changes nothing. The tests' swipes don't glide.
- The scorecard's headings are repeated on each printed sheet, and no row is lost, in PDFs of up to 120
  boats. The tests don't split a printout into sheets.

## The code

Everything is in site/src.

- rules/ has the scoring and its claims, and knows nothing of the page. A season becomes a scoresheet of
  points, then totals in standings.stet, and then a report. fraction.stet says which type of exact number to
  use. The lemmas that only serve other proofs are in rules/proofs/.
- state/ has what the page keeps. Every change to the season goes through club.stet, and is put in words by
  deeds.stet. finger.stet decides when a touch may change the rules.
- views/ draws the page.
- helpers/ has what the page tests share. Add any new way to change a season to `Change` in changes.tests,
  and any new breakpoint to `layout_widths` in measuring.tests.

The spec functions and rules/pencil.tests are kept apart from the code that they check, so that one slip
can't change both. Never write the files in old_files/ again from newer code.

The page uses Stet's look, data tables, tabs, menus, dialogs, toasts, tooltips, uploads, icons and undo.
These parts were left out.

- **The standings aren't a data table,** since they're a bar chart whose rows slide past each other. The
  scorecard has them as a table.
- **Finishes don't use the data table's grid.** A plain field in each row is ready to type in on a phone,
  and has room for the Retired and Duty buttons.
- **The shares don't use the range slider.** Its two thumbs could divide them in three, but a slider for
  each kind can be named and set by itself.
- **There are no shortcuts and no combobox,** since there are few commands and no long list to pick from.
