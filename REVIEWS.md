# Reviews

## 2027-01-09, at 1792d6c
One bug, and it's of speed. No panic was found, and no wrong figure, count or picture beyond the gaps below.

### Bug: a long bridge that's only partly regular takes minutes to draw
Draw this with no options. It's a deck of like pontoons on one sea, whose second half is stayed from a tower. Written out, it has about 700,000 lines, which is within the limit.

    joint sea
    motion swell sea 0.4
    repeat 1 to 200000
      mass p{i} 1.2e6
      spring float{i} p{i} sea 6e6
    end
    repeat 1 to 199999
      spring deck{i} p{i} p{i+1} 4e7
    end
    mass tower 1e7
    repeat 100001 to 200000
      spring stay{i} tower p{i} 1e5
    end

- **The right answer** is its picture in seconds. README.md says that a million lines on one sea take about five, and this has neither of the things that it calls slow to draw: kinds of pontoon in no order, or seas of many sizes. With `--unfolded` it takes 9 s, and with every pontoon stayed it takes 11 s, though both of those pictures are larger.
- **What it did:** it took 7 minutes (418 s), with no sign of progress. The same bridge takes 81 s with 100,000 pontoons, and 20 s with 50,000.
- It needs neither the sea nor the tower. On the ground, 50,000 like pontoons followed by 50,000 of graded mass (`mass p{i} {i+1000000}`) take 30 s. With all 100,000 alike that's 1 s, and with all graded it's 2.5 s.

### Named gaps that could hurt, for the owner to decide
1. **A piped model can be overwritten.** `cat m.bridge | tmp/main - -o m.bridge` replaces the model with its picture, and exits with 0. NOTES.md says that a pipe can't be traced. Should `--out` refuse to replace a file that isn't a picture, a listing or a response?
2. **Two dampers of 0 in series get no response,** though the ticket gives every damper of 0 a row. So `damper a p j 0` with `damper b j ground 0` costs the figures for the whole bridge. It's the open question in NOTES.md.
3. **Every untrustworthy period is called a resonance.** With masses `p` and `q` of 1, `spring a p ground 1`, `spring b p q 1e25` and `wave w q 1`, `--response 8` says "resonance at 8.000 s". There's none there, and the message doesn't name the stiff spring, which README.md says to write as a strut.
4. **Three kinds of pontoon in no order** take 86 s to draw when there are 100,000. README.md gives the square law, with a time for 20,000.
5. **A faint resonance can print wrong digits,** since a small figure need only be steady to a tenth. Take `mass p 1.2e6`, `spring f p ground 6e6` and `wave s p 8e5`, with `mass b 1e5`, `spring t b ground 986960.44010893005` and `wave w b 1e-15`. `--response 2` prints b's travel as `1.706e-7`, and it's 1.721e-7. It took a value of 17 digits and a tiny wave to show this.

### What was tried
- About 11,000 random bridges of up to seven points, with dampers of 0, struts, motions and values over 16 orders of magnitude, against a separate solution. Every conflict, count of stores and printed figure agreed. One was refused, for a spring that's too stiff, as README.md says.
- About 2,600 more, with masses tuned to the period to between 8 and 17 digits. Each was right, or was refused as a resonance.
- 4,000 repeating bridges, with shared and repeated seas, chains of joints and an odd copy. Read back from the SVG, the strokes agreed with the conflict marks, no link ran through a symbol, and the frames multiplied out to the symbols of `--unfolded`. One picture was looked at in a browser.
- Ways of writing 0, numbers out of range, odd names and titles, and the edges of periods and sweeps.
- `--out` through links, to a folder and after a refusal; a full disk; a model that's empty, cut short or given twice; and the program piped into itself.
- 18 shapes of bridge with 100,000 pontoons or parts, both drawn and solved. Apart from the bug above, none took over 5 s.

## 2027-01-09, second review, at fc5a053
Two bugs, both in folding: one of speed, and a small one in how many pontoons are drawn. No panic was found, and no wrong figure. The code hasn't changed since the review above, so its bug and its gaps are still open.

### Bug 1: one odd pontoon makes a long bridge take minutes to draw
Draw this with no options. It's a deck of like pontoons on one sea, with a single mooring a quarter of the way along.

    joint sea
    motion swell sea 0.4
    repeat 1 to 100000
      mass p{i} 1.2e6
      spring float{i} p{i} sea 6e6
    end
    repeat 2 to 100000
      spring deck{i} p{i-1} p{i} 4e7
    end
    spring mooring p25000 ground 2e6

- **The right answer** is its picture, of five pontoons, in about two seconds, which is README.md's time for 100,000 like pontoons. It takes 1.7 s without the last line, or with the mooring on `p50000`. With `--unfolded` it takes 3.5 s.
- **What it did:** it drew that picture after five and a half minutes (331 s), with no sign of progress.
- With the floats on the ground and no sea, the time is 4 s for 20,000 pontoons, 22 s for 50,000 and 90 s for 100,000, each moored at its quarter. For 200,000 it was stopped after nine minutes.
- On the ground, 100,000 pontoons take 86 s with moorings on `p33333` and `p66667`, and 43 s with one on every thousandth pontoon, though that's a regular pattern.
- Unlike the bug above, it needs no irregular stretch, and the picture is tiny. So try a cure on both.

### Bug 2: a deck with long braces is drawn with more pontoons than it needs
    repeat 1 to 59
      mass p{i} 1.2e6
    end
    repeat 1 to 58
      spring deck{i} p{i} p{i+1} 4e7
    end
    repeat 1 to 49
      spring brace{i} p{i} p{i+10} 1e6
    end

- **The right answer** has 33 pontoons: ten at each end, and the 39 like ones between them as 13 × 3. NOTES.md says that the folds are chosen to draw the fewest sections, and README.md that no other choice draws fewer. That fold takes all of its copies, and no link reaches further than a copy's length.
- **What it did:** it drew 39, folding 10 × 3 and leaving nine over. The picture is only too long, and isn't untrue.
- The program draws the 33 if waves are added to `p13`, `p26` and `p39`, so a less regular bridge gets the shorter picture.
- A smaller case is 26 pontoons braced to `p{i+3}`. It draws 11, and a fold of 4 × 5 would draw 10.

### Small things, which aren't counted as bugs
- A model with one Latin-1 letter, even in a comment, is refused as "the model isn't UTF-8", with no line number.
- A name with a combining mark is refused, such as `पुल`, or `å` written as `a` and a ring.
- NOTES.md says that a model is read only as far as its first bad character, but it's read to the end of that line. So 1 GB of zero bytes takes 1 GB of memory before it's refused.

### What was tried
- 3,000 random bridges of 8 to 60 pontoons, with rafts, several seas, struts and chains of joints, at periods from 0.01 s to about 80,000 s, against a separate solution to 70 digits. None was refused, and every figure agreed, in the component rows and in a sweep's row.
- Rule 15 of NOTES.md: those bridges got the same picture, unfolded picture, listing and response, byte for byte, from a build of 64ca680, which is from before dampers of 0.
- Sweeps of 10,000 periods on damped and undamped decks of 12, 100 and 1,000 pontoons, and 26 periods on an undamped deck of 100,000. None was refused.
- More shapes with 100,000 parts: a ring, springs to second neighbors, a second row of masses, waves on a quarter of the deck, a long mooring line, overlapping seas, and two masses on 100,000 seas. The slowest to draw took 10 s.
- `inf`, `nan`, hex and grouped digits as a damper's value; names and titles in other scripts, with one picture looked at in a browser; and a model in UTF-16.
- `--out` to a named pipe, to `/dev/stdout`, and over a private or a hard-linked file; and `/dev/stdin` as a model that `--out` would overwrite.
