# Reviews

## 2027-01-09, at 1792d6c
One bug, and it's of speed. No panic was found, and no wrong figure, count or picture beyond the gaps below.

### Bug: a long bridge that's only partly regular takes minutes to draw
Draw this with no options. It's a deck of like pontoons on one sea, whose second half is stayed from a tower. Written out, it has about 700,000 lines, which is within the limit.

    joint sea
    motion swell sea 0.4
    repeat 1 to 200000
      mass p{i} 1.2e6
      spring float{i} p{i} sea 6e6
    end
    repeat 1 to 199999
      spring deck{i} p{i} p{i+1} 4e7
    end
    mass tower 1e7
    repeat 100001 to 200000
      spring stay{i} tower p{i} 1e5
    end

- **The right answer** is its picture in seconds. README.md says that a million lines on one sea take about five, and this has neither of the things that it calls slow to draw: kinds of pontoon in no order, or seas of many sizes. With `--unfolded` it takes 9 s, and with every pontoon stayed it takes 11 s, though both of those pictures are larger.
- **What it did:** it took 7 minutes (418 s), with no sign of progress. The same bridge takes 81 s with 100,000 pontoons, and 20 s with 50,000.
- It needs neither the sea nor the tower. On the ground, 50,000 like pontoons followed by 50,000 of graded mass (`mass p{i} {i+1000000}`) take 30 s. With all 100,000 alike that's 1 s, and with all graded it's 2.5 s.

### Named gaps that could hurt, for the owner to decide
1. **A piped model can be overwritten.** `cat m.bridge | tmp/main - -o m.bridge` replaces the model with its picture, and exits with 0. NOTES.md says that a pipe can't be traced. Should `--out` refuse to replace a file that isn't a picture, a listing or a response?
2. **Two dampers of 0 in series get no response,** though the ticket gives every damper of 0 a row. So `damper a p j 0` with `damper b j ground 0` costs the figures for the whole bridge. It's the open question in NOTES.md.
3. **Every untrustworthy period is called a resonance.** With masses `p` and `q` of 1, `spring a p ground 1`, `spring b p q 1e25` and `wave w q 1`, `--response 8` says "resonance at 8.000 s". There's none there, and the message doesn't name the stiff spring, which README.md says to write as a strut.
4. **Three kinds of pontoon in no order** take 86 s to draw when there are 100,000. README.md gives the square law, with a time for 20,000.
5. **A faint resonance can print wrong digits,** since a small figure need only be steady to a tenth. Take `mass p 1.2e6`, `spring f p ground 6e6` and `wave s p 8e5`, with `mass b 1e5`, `spring t b ground 986960.44010893005` and `wave w b 1e-15`. `--response 2` prints b's travel as `1.706e-7`, and it's 1.721e-7. It took a value of 17 digits and a tiny wave to show this.

### What was tried
- About 11,000 random bridges of up to seven points, with dampers of 0, struts, motions and values over 16 orders of magnitude, against a separate solution. Every conflict, count of stores and printed figure agreed. One was refused, for a spring that's too stiff, as README.md says.
- About 2,600 more, with masses tuned to the period to between 8 and 17 digits. Each was right, or was refused as a resonance.
- 4,000 repeating bridges, with shared and repeated seas, chains of joints and an odd copy. Read back from the SVG, the strokes agreed with the conflict marks, no link ran through a symbol, and the frames multiplied out to the symbols of `--unfolded`. One picture was looked at in a browser.
- Ways of writing 0, numbers out of range, odd names and titles, and the edges of periods and sweeps.
- `--out` through links, to a folder and after a refusal; a full disk; a model that's empty, cut short or given twice; and the program piped into itself.
- 18 shapes of bridge with 100,000 pontoons or parts, both drawn and solved. Apart from the bug above, none took over 5 s.
