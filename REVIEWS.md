# Reviews

## 2027-01-09, at 62607fe

I tried the released page in Chromium, at 1366 by 768 and as a 390 by 800 touch phone. Below, heaps are pyrite let go, missed nuggets, false finds and gold found, prices are $5 and $1, a slash parts the lines of a list, and `⇥` is a tab.

Nothing that's called proved failed. On 25 random lists, with ties, repeated pyrite and scores from a millionth to near a million, 150 uses of "Keep the best" matched a separate model's cutoff, heaps and cheapest bill. Each list's link opened the same, and 45 damaged links were refused. I also tried odd numbers in the fields, about 45 odd lists, odd names through the editor and back, 2,000 examples, long questions, two tabs, full storage, Undo, and going Back while "Keep as mine" asks. I didn't try opening or dropping a file, Download, another browser or a real phone.

### Bugs, worst first

1. **A pasted row with no answer becomes a made-up example, without warning.** Both of these are rows from a spreadsheet, pasted into "Paste or edit a list".
   - **Input:** two columns with decimal commas, `score⇥answer / 8,4⇥yes / 4,1⇥ / 5,2⇥no`. **The page** washes a nugget that scored 4, and says "Cheapest: cutoff 3.5, for $1". The two rows that have answers give 5.2, for $0. A row of `6,0⇥` becomes pyrite at 6 in the same way.
   - **Input:** a blank column on the left, `⇥id⇥score⇥answer / ⇥16⇥3⇥gold / ⇥17⇥0⇥ / ⇥19⇥2⇥pyrite`. **The page** washes pyrite that scored 17, which is the row's id, and counts it as a false find. A row of `⇥18⇥1⇥` becomes a nugget at 18.
   - **Right:** both are refused at line 3. README.md says that a list with a bad line is refused whole, and allows both decimal commas between tabs and blank cells at a row's ends. Such a row is refused if it's `7,2⇥`, `7.1⇥`, `7,1;` or `17⇥0⇥`.

2. **A link's mixed pebbles show their answers, though they were never separated.**
   - **Input:** set the gold to 10 in 1,000, press "Mix and hide", share it with a question, and open the link. Slide the gold up to 20, press "Separate the heaps", and slide it back to 10. Or press "Take the tour", leave it at once, and slide the gold back to 10, which needs no press of "Separate the heaps" at all.
   - **Right:** heaps of `? ? ? ?`. README.md says "A link's mixed pebbles stay mixed until they're separated while on show. Taking the tour, or separating another tab's pebbles, doesn't count."
   - **The page** shows 891, 1, 99 and 9, and the cheapest cutoff, under the teacher's question. After the tour, going to "Your examples" and back hides them again.

3. **On a phone, a tap on "Mix and hide" or "Share" is lost after a note from "Keep the best".** This one is small, since nothing is lost but the tap.
   - **Input:** at 390 by 800, on the opening page, keep the best 100, which gets a note. Type 70 for the cutoff, and without pressing Enter, tap "Mix and hide".
   - **Right:** the gate moves to 70 and the heaps are mixed, as happens at 1366 wide, or after keeping the best 140, which gets no note.
   - **The page** moves the gate, but goes on showing 949, 35, 1 and 15. A tap on "Share" opens nothing.

### For the owner to decide

README.md allows each of these, but each could hurt someone.

- **Mixed heaps give answers away once pyrite is repeated,** though the ticket says that "Keep the best" gives none. Mix the sample with each pyrite 5 times. The best 1, 7, 8 and 13 all fit exactly, so the pebbles at 92, 78 and 66 are lone ones, and must be gold. The sluice shows as much, and the owner accepted that before this field was added.
- **The tour can answer a link's riddle.** Open the link of bug 2, take the tour as far as "The lazy prospector", leave it, and put the gate at 50. The question is back, over 891, 1, 99 and 9.
- **The field can show a number that the pan doesn't hold.** Type 20 on the opening page and press Escape, or just wait. It says 20 for as long as it has the focus, and the pan has 140.
- **The wrong column can be washed, without warning.** `reading,id,answer / 0.9,17,gold` takes 17 for the score. `id,score,answer / 16,3,gold / 17,0` makes the short row pyrite at 17. `score,answer / 0,75,gold` gives a nugget named 0 that scored 75, though the heading has only two titles.
- **A first example with no digit vanishes.** `Ring⇥n/a⇥? / Nail⇥5⇥pyrite` washes only the nail, and says nothing.
- **The form for one example rounds without warning.** Gold at 0.99999999 and pyrite at 0.9999999 both become 1.
- **A link that's cut off right after its `#` gets no message,** so a student would work on the opening page's pebbles.

## 2027-01-09, a second look, at a4eedff

I looked where the review above didn't, in the released page in Chromium. The code is the same, so its three bugs are still open, and its first two are worse than any here.

I opened and dropped about 35 files: other encodings and line ends, files cut short or doubled, cells with line breaks, a folder, and odd files of nearly 1 MB. Download gave back the same examples, odd names too. I also tried the price fields, the table's sorting, filter and search while mixed, drags by mouse and finger, double clicks, Back and Forward between links, blocked and damaged storage, the six experiments, and four more sizes of screen, down to 320 wide.

Nothing that's called proved failed. In 1,330 random steps, some by touch and some with the animation on, the page raised no error, links opened as they were shared, and nothing was saved unasked. At the 257 steps that showed a short list's answers, the heaps and the cheapest bill matched a separate model. I didn't try another browser, a real phone, a screen reader or "Copy link".

### Bugs, worst first

1. **On a phone, a price's field and its slider can disagree, and then the slider's price is lost.**
   - **Input:** at 390 by 800 with touch, on the opening page, type 70 for "A missed nugget". Without pressing Enter, tap its slider at $200. Then tap "Go there".
   - **Right:** the field says 200, since that was chosen last, and the gate goes to the advised cutoff of 38. That's what happens if Enter was pressed after the 70.
   - **The page** goes on showing 70 in the field, over a bill of "5 missed × $200" and "Cheapest: cutoff 38, for $403". "Go there" then puts the price back to $70, without a word, and the gate goes to 43.

2. **A list is refused if a name has a double quote in it, and the message doesn't say why.**
   - **Input:** `Nail, 5, pyrite / The "Welcome" nugget, 40, gold`, or the same with `18" chain⇥40⇥gold` for its second line.
   - **Right:** both examples are washed. README.md says that a line is an optional name, a score and an answer, and puts no limit on names. The form for one example takes `18" chain`, and so does a list, as `18" chain 40 gold`. At the least, the message has to name the quote.
   - **The page** says "Line 2: Write a score and an answer, with a name before them if you like", which is just what the line has. If it's the first line, the only help on offer is "Skip it as a heading", which drops the nugget.

3. **A price that's refused gets no word of what's allowed.** This one is small, since the bill stays right.
   - **Input:** type `5000`, `2.5` or `$7` for "A missed nugget", and press Enter.
   - **Right:** "Enter a whole number from 0 to 1000.", which is the message that the code gives for a price. Nothing else on the page says that prices are whole, or stop at $1,000.
   - **The page** says only "This isn't valid."

### For the owner to decide

- **The rounding warning doesn't reach the class.** Wash `A,0.0000002,gold / B,0.0000001,pyrite / C,0.9,gold`, which gets the warning, and share it. The link says that the cheapest cutoff costs $1, with no warning, though the scores as typed allow $0. Download writes both as 0, so its file can't warn either.
- **`1.250` is one and a quarter, even in a list with semicolons,** where it's likely to mean 1,250. `Name;Wert;Antwort / A;1.250;yes / B;980;no` makes the best score the worst, without warning.
- **Mending a list resets its rarity, and Undo doesn't bring that back.** With the sample's pyrite 5 times, change `Zip` to `Zipper` in the editor, and wash. The 86 pebbles become 22, and the cheapest cutoff goes from 71 to 54. README.md doesn't mention it.
- **Download can make a file that the page won't open.** With 2,000 names of about 520 characters, such as the texts of messages, Share says to use Download and hand out the file. That has 1,069,801 bytes, and "Open a file" stops at 1 MB.
- **Of two files that are dropped together, only the first is read,** and nothing says so.
