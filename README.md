# Club Championship Scoring Trial

Does the club's championship reward speed, or merely turning up? This page rescores a sailing season
as the committee changes the rules, and shows who would have taken the trophy and by how much. It
opens on a made-up season, and has no server. It's written in Stet, whose pages are experimental.

    stet run --watch    # serves it at http://127.0.0.1:8080
    stet test           # the page's tests need Chromium
    stet prove
    stet release        # writes the site to site/dist

## Using it

- **Trial.** Slide the shares and the discards, or drag the ring over the trophy map, which is
  colored by who would win. Under the sliders are four settings that put turning up on trial, and one for
  what a win scores. Save the rules as a proposal, to compare its winner and margin with the others'. Pick
  a boat to see its average place and how its total was reached, or to credit a missed start as a duty.
- **Scorecard** has every boat's points in every race, and downloads as CSV.
- **Races** is where finishes are typed, by the clock or the stopwatch, and races are made compulsory.
  Its list says how many races there are, and marks the open one. It scrolls to that race when it's
  opened or moves, or the list changes size. Times are whole seconds, so 52:10.45 is refused.
- **Fleet** has the boats and their handicaps. In any language, a point or a comma is a handicap's decimal
  mark. The form says if one isn't a number, is outside 0.1 to 5, or needs more than three decimal places.
  One with both of the last two faults is refused for its range.
- **The Season menu** starts your own season, and downloads or opens one as a file. The browser keeps
  one season. Its last 100 changes can be undone, until the page is reloaded or another tab changes it.

**Scrolling never changes the rules on trial.** A swipe up or down scrolls wherever it begins, unless that's
on the map's ring or within a fingertip of it, where a drag moves the ring in any direction. A tap or a
sideways drag sets a slider or the map, but not a touch that stops a scroll, nor two fingers at once.

At any width from 360 pixels up, the name of a boat, a sailor or a race is shown whole, on as many lines
as it needs. Only the scorecard's races scroll sideways, and its boats' names stay in view. A name that
has no room on the trophy map is only in the map's legend.

Each column of figures has its label at its head. Where rows become cards, each figure has that label
beside or above it. In the scorecard, a boat's rank shares the column of its name.

Each screen prints within 718 pixels, which is upright A4 inside its margins, with points at least 10
pixels in size. The printed scorecard has the races in blocks of ten, each with its races' headings, and
the boats' names and their totals for the whole season.

## Misread finishes

- When a stopwatch race that has finishes is given a start, its form asks whether they're clock times or
  elapsed times, and won't save until it's told. No other edit of a race asks this.
- With clock times, each Finish reads as it did. With elapsed times, each Elapsed does. The answer goes
  for all the race's finishes, even one that another tab enters while the form is open. Retirements,
  duties and absences stay, and one Undo takes the whole edit back.
- If a clock time wouldn't follow the start, the whole edit is refused, and the first such boat is named.
  A stopwatch race reads 19:22 as 0:19:22, so a clock time that had no seconds has to be typed again.
- A finish whose elapsed time is 12 hours or more is saved and scored like any other, since some races
  run overnight, but its row says "12 hours or more". Trial and Scorecard each have a note that names
  those races and opens them, even if the result is discarded or has no weight. Times under 1,000 hours
  are taken, so a stopwatch's 52.10.45 is saved as 52:10:45, and marked.
- **Shorter slips aren't caught.** A finish that's wrong, but under 12 hours, gets no remark.

## Keeping people's work

- **No button takes a finish away without a notice.** When Retired or Duty replaces one, the notice names
  the boat, quotes the time and offers Undo. A double click on a finish's button counts once.
- A press that slides off Retired or Duty does nothing. A click or a tap first enters any finish that was
  being typed, and counts even if that finish gets a mark.
- Tab saves a finish and goes to the next boat's, and Shift+Tab to the one before. From the last or the
  first, they go on to the page's other controls. They skip Retired and Duty, so type RET or DUTY. A slip
  stays in its field with its reason, and Tab goes on, though Enter doesn't.
- Undo and Redo change the season, and never the rules on trial. Each gives a notice, on any screen, that
  names the boat, race, proposal or season, and for a result both the boat and the race. Undo's notice
  offers Redo, and stays until it's dismissed or the season next changes.
- The season is saved at each change, where it outlasts a crash of the browser. If what's saved can't be
  read, it can be downloaded as it is, until the next change takes its place.
- The form for a boat, a race or the season's name won't save if another tab has changed or removed what
  it holds.
- A tab that was asleep may show an old season. Asked for a change, it catches up and says so instead.
- If a finish's field goes with text that wasn't saved, a notice quotes it.
- The browser asks before the page is left with such text, an open form, or a season that it had no room
  to save. A phone may not ask.

## The rules

The brief gives three.

1. Boats tied on corrected time share the points for their places equally.
2. A compulsory race is never discarded.
3. A sailor who missed a race to run it gets the average of their sailed results, with other such
   credits left out.

The owner has settled these.

- A discard takes the result that costs a boat most *after* weighting, since that gives each boat its
  best total. That may be a good place in a heavy race, and not an absence from a light one.
- A compulsory race whose kind has a 0% share counts for nothing, though it isn't discarded.
- A retirement is a sailed result, so it goes into a duty's average.
- A boat that never sailed counts in the fleet, so it adds a point to every absence that costs the fleet
  plus one.
- A handicap keeps three decimal places.
- An exact half rounds up in every figure that's shown to two decimals, on screen, on paper and in the CSV.
  A margin is rounded after the subtraction, so it may be 0.01 off the difference of the totals as shown.
- Until a race has been scored, the page doesn't say that no boat qualifies, and the banner says what to
  enter.
- A file may ask for more races to qualify than it has, since a season can shrink. While the number is
  too high, moving its slider brings it back to the number of scored races, or fewer.

The rules on trial, and each proposal, have four settings about turning up, and one about winning. Whatever
was saved without them gets the usual values, and a file with an impossible one is refused.

- **Races to qualify,** from 0 (usual) up to the number of scored races. A boat qualifies if it turned up
  to at least that many. A finish or a retirement in a scored race counts, even if it's discarded or has
  no weight. If the season later has fewer races, the number stays as it was set, and is shown.
- **Duties count toward qualifying,** yes (usual) or no. Either way, a duty gets its average.
- **An absence costs** the fleet plus one (usual), or that race's starters plus two. Starters are the
  boats that finished or retired. A duty with no average scores as an absence would. Any other duty gets
  its average, even where an absence would cost less.
- **Absences may be discarded,** yes (usual) or no. With no, a boat discards the costliest of its other
  results, after weighting, and fewer if it runs out. Retirements and duties, with or without an average,
  may go. A compulsory race, or one with no weight, is never marked as discarded.
- **A win scores** 1 point (usual) or 0.75, so that a first and a third beat two seconds. That holds even
  for a race's only finisher. Second still scores 2, third 3 and so on, and retirements and absences score
  the same either way. Weights, discards and a duty's average work from those points. A boat's average
  place doesn't change, since a win is still a first place, and nor does who qualifies.
  - Boats tied for first share the points for their places, by the brief's first rule. With 0.75, two get
    1.375 each, and three get a third of 5.75. Those show as 1.38 and 1.92, but are added up exactly.

A boat that hasn't qualified is NQ.

- It keeps its places in each race, its points and its total. Ranks, the trophy and the margin are
  decided among the qualified boats alone. A sole qualifier wins, with no margin. If there's none, the
  banner, the map and a proposal's row say "No boat qualifies", and the totals are still listed.
- The standings, the scorecard and the CSV list it after the others, lowest total first, with "NQ" for a
  rank. The standings and its logbook say how far short it is. The banner never draws it ahead of a
  qualified boat.
- It shows no gain or loss of places, and nor does a boat that's NQ under the proposal that's compared.
- In "Speed, or turning up?", it's behind every qualified boat, and level with another NQ boat. Turnout
  there always includes duties.

A proposal's winner and margin come from its own settings, and it's only "On trial" when they all match.
Its row, the form that saves it and the scorecard's heading say each setting that isn't usual.

Where the brief and the owner are silent, these were chosen. A club should check them against its own
instructions.

- Corrected time is elapsed time times the handicap, to the nearest second. A handicap is a factor
  from 0.1 to 5, and a boat has one for the whole season.
- Each place after the first scores its number. Retiring scores the starters plus one. A race that nobody
  finished isn't scored. There's no code for a disqualification, so enter one as a retirement.
- "Sailed results" include discarded results, of every kind of race, but not absences. A sailor who
  never sailed has no average, so their duty scores as an absence. A credit is weighted and discarded
  like any other result.
- A kind's share is spread evenly over its races, and scaled so that the average race counts once. The
  share of a kind that has no races is left out.
- One race that has weight always stays, however many discards are allowed.
- Totals are compared exactly, and only rounded to be shown. Boats with equal totals share a rank, or
  the trophy. There's no countback. The banner draws such boats in line, so that each is seen.

## What's proved

The claims are in site/src/rules, and lead from a season's entries to its winner. These gaps apply to all
of them.

- They say that an answer is right, and not that there always is one. Scoring stops with an error if its
  numbers grow too large, as Limits describes. That an ordinary season never gets there is only tested.
- They're about the scoring, and not the page. It's only tested that the page uses the newest season and
  the right rules, asks for the right change, and shows what comes back.

**Points**

- Each race that one of the fleet finished is scored once, and no other is. They're listed by date.
- A corrected time is the boat's own time by its own handicap, to the nearest second.
- First place is worth 1 or 0.75, as it's set, and each other place its number. A finisher gets what its
  place is worth, and tied boats get equal points, which add up to what their places are worth. Retiring
  scores the starters plus one, and an absence the fleet plus one or the starters plus two, as it's set.
- In any one race, whatever the settings, a lower corrected time scores fewer points than a higher one. A
  finish scores fewer than a retirement, and a retirement fewer than an absence.
- Changing a win from 1 point to 0.75 lowers the points of each race's winner, or joint winners. No other
  finish, retirement or absence changes.
- A duty gets exactly the average of the boat's finishes and retirements, if it has any. Crediting it
  changes no other result, and no result scores zero.
- Every boat's results are scored in those ways, against the whole fleet.

**Totals**

- Changing one share gives it the value that was asked for. If the other two had anything, they divide
  the rest in the proportion that they had, to the nearest percent. A slider works from the shares as they
  were before it began to move, which is only tested.
- Each kind's races weigh the same, and together weigh in proportion to its share.
- A boat's total is exactly its weighted points from every compulsory race, and from each other race
  that it keeps. Looking up the points that go with the chosen settings for a win and an absence
  (`Card.points`) is only tested.
- No compulsory race is marked as discarded, nor one with no weight, nor an absence if they have to stay.
- A boat discards just as many results as the rules allow, unless it runs out of those that may go, or is
  down to its last race that has weight. They're the costliest after weighting, and no other choice of
  that many or fewer would give it a lower total.
- If any race has weight, no boat's total is zero.

**Qualifying**

- A boat qualifies just when its finishes and retirements in scored races, with its duties if they count,
  come to the races to qualify or more.
- The races to qualify, and whether duties count toward them, change no boat's points, total or discards.
- What a win scores doesn't change who qualifies.
- A boat that falls short is never a winner or a runner-up, so it sets no margin.

**The trophy**

- The standings list each boat once, with its own rank, total, points, weights, discards and count of
  races toward qualifying. The qualified boats come first, by rank, and then the others, lowest total
  first. They're empty if no race has weight.
- A qualified boat's rank is one more than the number of qualified boats whose exact totals are lower.
  No other boat has a rank.
- If there are standings and a boat qualifies, there's a winner. The winners are just the qualified boats
  with the lowest total, and the runners-up just those with the next lowest. The margin is a runner-up's
  total in the standings, less a winner's.
- The trophy map tries every division of the shares in steps of 2%. It gives each to the boat that would
  win outright, or to nobody if no boat would. The strip does the same for each number of discards.
- In "Speed, or turning up?", the pairs are counted rightly from each boat's average place, turnout and
  rank, with an NQ boat behind each qualified one. Working out the average place and turnout is only tested.

**Rounding**

- The totals, points, weights and margin in the standings and the verdict are exact. Rounding one gives the
  nearest hundredth, and the higher one at a half. Multiplying a race's points by its weight for the
  logbook, rounding an average place, and writing out the digits are only tested.

**Long finishes**

- Every race in which one of the fleet took 12 hours or more is found for the note, and no other is.

**Changes to a season**

- Entering a result changes that boat's entry in that race, and nothing else. Adding, changing or
  removing a boat, a race or a proposal leaves the others alone, but a boat's results go with it.
- No two boats have one id, and nor do two races or two proposals. An id for a new boat has no old results.
- Changing a start from one time to another keeps each finish where it was on the clock. It's refused
  just when a finish would no longer follow the start, or would take 1,000 hours or more.
- When a stopwatch race that has finishes is given a start, its times are kept as clock times or as elapsed
  times, whichever was chosen. Retirements, duties and absences stay. It's refused just when neither was
  chosen, or a clock time wouldn't follow the start. If the refusal names a boat, that boat has such a time.

## What's checked as it runs

The shares add up to 100, and each handicap and time is in its range. A season that's read from the
browser or a file is refused if it breaks one of those, has a setting that isn't among its choices, needs
races to qualify that aren't a whole number from 0 up, or repeats an id in one of its lists.

## What's only tested

- That each figure is shown with the right digits, including the sample's totals and margin in all 231
  divisions in steps of 5%. They're compared with a slow, separate scorer in site/src/rules/pencil.tests,
  and so are the ranks, the winners and the map. The seasons are drawn with up to nine boats of mixed
  handicaps, and a test sees that they have ties from rounding, two ties in one race, shared trophies, an NQ
  boat with the lowest total, three boats sharing a win of 0.75 and the like.
- That what was saved before the settings about turning up, or before the one for a win, opens as it did.
  The sample and its CSVs, as the page wrote them then, are kept in site/src/old_files.
- That 60 boats in dead heats of every size are scored with 0.75 for a win, and 85 with 1 point.
- Where the banner draws each boat, and the places that a boat has gained or lost.
- That the map tries no division twice, and each boat's average place and turnout, including that what a
  win scores doesn't change its average place.
- How two shares that had nothing follow a slider, and reading typed times and handicaps.
- That no button on Races or Fleet takes a finish without a notice, that each kind of change is named when
  it's undone or redone, and that drawn swipes leave the rules alone.
- All that the page draws and does, including which season and rules it hands to the scoring, saving,
  undo, files and two tabs at once. The page tests read its figures back, mostly from a season that's
  worked by hand in site/src/rules/examples.tests. Some compare them with the slow scorer's, for up to
  60 boats in 60 races.
- That names are whole and tables fit. The tests measure them at both ends of each layout, from 360 to
  1920 pixels, so add any new breakpoint to `layout_widths` in site/src/helpers/measuring.tests.
- That the figures in lists have their labels, at those same widths. A card's labels are drawn by the
  data table's styles and can't be measured, so there the tests check that a figure leaves its label
  room.
- That the open race is in sight in the list of races.
- That what's printed fits the paper's width, with each result under its race and beside its boat.

## Limits

The map tries the shares in steps of 2%, and the sliders move by 1%. So on a border, believe the
standings. The map is redrawn when the discards or one of the five settings change, which took about 50 ms
for the sample, and half a second for 60 boats in 60 races. The scorecard, with the hidden copy that's
printed, took about 0.8 seconds to open at that size. The page has only been tried in Chromium.

A win of 0.75 that's shared is kept as an exact fraction. There's room for that however 60 boats tie in 60
races. A larger season could run out, if one boat were in many dead heats for first, of different sizes and
dozens of boats each. Scoring with 0.75 then stops with an error, but the season still opens, and is scored
as ever with 1 point for a win.

A season's file holds its proposals, but not the rules on trial. So it may open elsewhere with another
winner, unless those rules are saved as a proposal and tried there.

A file's unknown fields are ignored, even one that's only misspelled. So an older version of the page opens
a newer file, but ignores the settings that it doesn't have, and drops them if it saves.

Two races may share a name.

High-contrast mode hides the stroke through a discard.

A printed logbook may end in blank sheets.

The tests don't split a printout into sheets. That the scorecard's headings are repeated on each, and that
no row is lost, was tried by hand in PDFs of up to 120 boats.

The tests' swipes don't glide, so that a touch which stops a scroll changes nothing was tried by hand. Touch
has only been emulated, and not tried on a phone.

That the season outlasts a crash was tried by hand. The tests only check where it's saved.

A file that was edited by hand may give two boats one name, or leave a name blank, as no form would.

The room that a name needs on the map is an estimate, so in a wide font two names there may touch.

## The code

In site/src, rules/ has the scoring and knows nothing of the page, state/ has what the page keeps, and
views/ draws it. The lemmas that only serve other proofs are in rules/proofs/.

It uses Stet's look, data tables, tabs, menus, dialogs, toasts, tooltips, uploads, icons and undo.
These parts were left:

- **A data table for the standings,** which are a bar chart whose rows slide past each other. The
  scorecard has them as a table.
- **The data table's grid** for finishes. A plain field in each row is ready to type in on a phone,
  and has room for the Retired and Duty buttons.
- **The range slider** for the shares. Its two thumbs could divide them in three, but a slider for
  each kind can be named and set by itself.
- **Shortcuts and the combobox,** since there are few commands and no long list to pick from.
