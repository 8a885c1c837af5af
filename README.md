# Fan Curve Equilibrium Workbench

Finds every temperature at which a cabinet can settle for a given heat load, as an exact fraction. It says whether each is stable, and flags a load that has several.

## Running it

    stet build -o out/fan-curve
    out/fan-curve stalling.curve

A curve file has a point on each line: a temperature, the fan duty, and the cooling in watts. Temperatures must strictly increase. A number can be written as `40`, `-2.5` or `130/3`, and `#` starts a comment. Lines may end in LF, CR LF or a lone CR, in any mix, and a saved curve keeps the endings that the editor gave it. [stalling.curve](stalling.curve) is an example.

A curve is rejected if a comment holds U+2028, U+2029, U+0085, U+000B or U+000C, even at its end. Some editors show those as line breaks, so a point after one would look like part of the curve. The message gives the line and the character.

The curve opens in the editor that `VISUAL` or `EDITOR` names. If you change it, you're asked whether to replace the curve, which also saves it to the file. Then type heat loads in watts, and use the up arrow for earlier ones:

    load> 110
    110 W: 3 equilibria, WARNING: the cabinet could hunt between them
      95/3 (~31.67): stable, cooling rises
      125/3 (~41.67): not stable, cooling falls
      275/6 (~45.83): stable, cooling rises
    load> 160
    160 W: 1 equilibrium
      50 to 60: not stable, cooling is flat

Type `bands` to judge all loads at once. Each band is as wide as it can be. Under one that could hunt are the stretches of falling cooling that its loads meet, with the temperature, cooling and duty at their ends:

    load> bands
    load < 40 W: no equilibrium, cooling is above the load
    40 <= load < 100 W: 1 equilibrium, stable
    100 <= load <= 130 W: several equilibria, WARNING: the cabinet could hunt between them
      35 to 45: cooling falls from 130 to 100 W, duty 40 to 60
    130 < load < 160 W: 1 equilibrium, stable
    load = 160 W: 1 equilibrium, not stable
    160 < load <= 300 W: 1 equilibrium, stable
    load > 300 W: no equilibrium, cooling is below the load

`bands 150 350` covers only the loads from 150 to 350 W, both included. The two numbers are written like loads, and the first can't be above the second.

Type `edit` to change the curve again, `help` for a reminder, and `quit` or Ctrl-D to leave. Loads can also be piped in, and then the editor isn't opened first:

    printf '110\n160\n' | out/fan-curve stalling.curve

If the file was changed elsewhere while you worked, the question says so. At a terminal, only the word `overwrite` is a yes to it, in capitals or not, so that a `y` that you typed ahead can't erase a colleague's change.

At a terminal, you see every question and every failure wherever the outputs go. Failures also go to standard error, so with `2>&1 | tee log` you see them twice.

**There's no history when the answers are redirected,** as by `> log` or `| tee log`. The terminal then reads your lines itself, so that answers reach the screen whole, though `load>` may come before one that's slow to arrive. Use `tee -i`, since Ctrl-C at `load>` would otherwise stop `tee`, and the next answer would end the session. A line of 4,095 bytes or more is refused, as the terminal may have cut it short.

If an edit would let the cabinet hunt at loads where the curve in use doesn't, you're shown those loads just before the question, and may still say yes or no. Changing `45 60 100` to `45 60 90.5` in the example gives:

    WARNING: this edit lets the cabinet hunt at new loads
      90.5 <= load < 100 W

When you mend the file at the start, every load that hunts is new. In a pipe, the warning goes to standard error. Neither it nor a band that could hunt changes the exit code.

**Careful with `edit` in a pipe.** The editor shares the pipe's input, so it can use up the loads that follow. They then get no answer, and if the editor exits with 0, nothing says so.

Have your editor save in UTF-8. A bad byte can't be told from a U+FFFD that you typed, so there's one rule for both: an edit is rejected if one of its lines holds either, and the curve in use has no such line, character for character. When you mend the file at the start, the edit is compared with the file's text. A file that already holds U+FFFD still opens, and you can edit its other lines.

## How figures are written

A temperature is an exact fraction, with its value to two places after it unless it's whole, as in `95/2 (~47.50)`.

Watts and duty are plain decimals, such as `228.4`, `0.25` and `-0.5`, with no trailing zeros or exponent, and no sign on zero. The value decides, so `97.50` and `195/2` both give `97.5`. If the decimal never ends, the figure stays a fraction: `220/3` in an answer's heading, and `220/3 (~73.33)` elsewhere.

A falling stretch's cooling and duty are rounded to the nearest hundredth, and to the even one if it's halfway, so 40.125 is `40.12` and 99.999 is `100`. But a load keeps all of its places where rounding could mislead you about it:
- **The ends of a band, or of a warning's range,** are never rounded. A rounded end would put the loads next to it in the wrong band.
- **The load that heads an answer** isn't rounded if it has an equilibrium, since the temperatures are for exactly that load. One that has none is rounded, unless that would take it onto the curve or across it.

If the example's peak of 130 W were 130.1261234 W, you'd see:

    100 <= load <= 130.1261234 W: several equilibria, WARNING: the cabinet could hunt between them
      35 to 45: cooling falls from 130.13 to 100 W, duty 40 to 60

Nothing is rounded in working out an answer, or in your curve's file.

## What's proved

These hold for any curve and load, with numbers of any size. They rely on the claims of Stet's libraries, and say nothing of a run that panics or runs out of memory.

**Reading**
- A number is read as exactly the value that's written, and any other word is refused.
- A text is read as a curve exactly when it lists two or more points, each as three numbers, their temperatures strictly increase, and no comment holds one of those five characters. The curve then has just those points, in that order.
- That holds however its lines end: no point or comment runs on past a CR or an LF.

**Finding the equilibria**
- Every temperature that's found, including each one in an interval, has cooling exactly equal to the load.
- Every temperature on the curve whose cooling equals the load is found.
- An equilibrium is counted as stable exactly when cooling rises on each segment that it lies on.
- The equilibria are in order with a gap between any two, so none is repeated and no flat stretch is split.

**Printing the answer**
- An answer is for the load that was just typed, on the curve in use. It's a heading and a line for each equilibrium, and nothing else.
- The heading has their count, and has the warning exactly when there are several. If there's none, it rightly says which side of the load all of the curve's points are on.
- The heading's load is exactly the one that you typed. If that has no equilibrium, it may be the rounded load instead, which is then on the same side of all of the curve's points.
- Each line has its equilibrium's temperatures, and says "stable" or "not stable" as it was found to be.
- A printed fraction has the exact value. Reducing it is checked on every call, and the program panics if that goes wrong.
- Writing a figure as a plain decimal doesn't change its value. Where watts or a duty are rounded first, it's to the nearest hundredth, or the even one if it's halfway.

**Bands**
- The range is all loads, or exactly those from your first number to your second. Any other words after `bands` are refused.
- Every load in the range is in exactly one band, and no other load is in any. The bands are lowest first, and neighbors never share a verdict.
- A band's verdict agrees with the equilibria that are found if you type any one of its loads: whether there are none, one or several, whether a lone one is stable, and which side the cooling is on if there's none.
- The bands are for the curve in use, and are printed in order.

**The warning about an edit**
- Its ranges hold exactly the loads that have several equilibria on the edited curve and not on the curve in use, each in one range. When you mend the file at the start, they hold every load that has several.
- If there are such loads, the warning is printed before you're asked. Otherwise it isn't printed.

For both the bands and the warning, what's proved is the ranges and verdicts that are worked out. That the printed lines show each of them, with the right figures, is only tested. Both rely on a sort whose order is checked on every call, and the program panics if it's wrong.

**Replacing the curve**
- The curve in use always has strictly increasing temperatures, and none of the five characters in a comment. It's the one that the file held at the start, or else the latest edit that you accepted, including one that mends the file at the start.
- The editor starts from the curve in use, and the curve that you're asked about is one that it saved.
- An edit is never used or saved if it has a new line with U+FFFD in it. A line is new if it isn't in the curve in use, or in the file when you mend it at the start. An edit is only rejected for that, or for not being a curve.
- A curve is only accepted, and the file only written, after a yes to the question about replacing it. What's written is that curve's text, and a yes leads to a try at saving it, with the one exception below.
- In a pipe or on a dumb terminal, the first line that says y, yes, n or no, in capitals or not, decides the question, unless it's a terminal's question about overwriting. Where a yes-or-no question is drawn, Stet's prompt library reads your answer, and is given no default. How it reads the keys is only tested.
- If the file is seen to have been changed elsewhere, it's only overwritten at a terminal, after the question that says so was written without an error, and you answered `overwrite`. A piped session leaves it alone.

That you're asked about every edit that changes the curve and isn't rejected, and that what's written for your terminal reaches it, are only tested.

## What's only tested

- That each line arrives as you typed or piped it, which lines are commands, and that every other line that isn't blank is taken as a load.
- How a `bands` line is split into words, and the line for each band, stretch and range of a warning: its figures, its verdict, and the `<`, `<=` or `=` at its ends.
- Which figures are written as decimals and which are rounded, including that the ends of a band or a warning's range aren't. Also that a decimal has no trailing zeros or signed zero.
- Which falling stretches are listed under a band, and that the warning's ranges are lowest first and as wide as they can be.
- That the warning appears on your terminal wherever the output goes, and on standard error in a pipe.
- The keys at a terminal, including that y and n mean yes and no there, and history and pasting.
- That each bad byte from the editor arrives as U+FFFD, and that its line endings arrive unchanged.
- That your latest rejected edit is kept until you decline to mend it.
- That you're asked about each valid edit, and that the editor appears on your terminal, even if the answers go to a file.
- That questions and failures appear on your terminal, dumb or not, wherever the outputs go. A panic's message only goes to standard error.
- That answers reach the screen whole through `tee`. If a reader holds one back for over 0.1 s, `load>` or a complaint can land inside a line. After 0.5 s, an `edit` that you typed ahead can scramble it.
- That fractions are in lowest terms, the rounded values after `~`, and whether cooling "falls", "peaks" or "dips" at a point that isn't stable.
- The other messages, the line numbers in a rejection (where CR LF counts once), the character that it names, and the exit codes.
- That a change made elsewhere is seen. One that another program makes in the instant of a save can be missed.
- That a save reaches the file that you named, with the right mode, and that it keeps one whole curve through a crash, a failing disk or a second engineer's save.

The equilibria are also compared with a model that walks along small curves, and whole sessions with a model of the curve in use and its file. The bands, their stretches and the warning are compared with models that try one load at a time, and decimals with long division. The built program is run on 200,000 segments, on an edit of as many lines, on the bands and the warning for 200,000 points, and on a load of 20,000 digits.
