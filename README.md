# Fan Curve Equilibrium Workbench

This program is for a thermal engineer who is tuning a cabinet's fan curve. You give it the cooling that you measured at several temperatures, and then a heat load. It finds every temperature at which the cabinet can settle, as an exact fraction, and says whether each is stable. If there are several, it warns you that the cabinet could hunt between them.

## Finding where a load settles

Build the program, and pipe two heat loads into it, in watts:

    stet build -o out/fan-curve
    printf '110\n160\n' | out/fan-curve stalling.curve

It answers:

    110 W: 3 equilibria, WARNING: the cabinet could hunt between them
      95/3 (~31.67): stable, cooling rises
      125/3 (~41.67): not stable, cooling falls
      275/6 (~45.83): stable, cooling rises
    160 W: 1 equilibrium
      50 to 60: not stable, cooling is flat

An equilibrium is a temperature at which the cooling equals the load, and it's stable if cooling rises with temperature there. Between two measured points, cooling follows a straight line.

To work at a terminal, leave out the pipe:

    out/fan-curve stalling.curve

The curve first opens in the editor that `VISUAL` or `EDITOR` names. Close it, and then type one load on each line at `load>`. The up arrow brings back earlier lines, `help` lists the commands, and `quit` or Ctrl-D leaves.

## Writing a curve

A curve file has a point on each line: a temperature, the fan duty, and the cooling in watts. This is [stalling.curve](stalling.curve):

    # A cabinet whose fan stalls between 35 and 45 degrees.
    # temperature  duty  cooling in watts
    20             20    40
    35             40    130
    45             60    100
    50             70    160
    60             80    160
    70             100   300

A curve needs at least two points, and its temperatures must strictly increase. A number can be written as `40`, `-2.5` or `130/3`, and so can a load. `#` starts a comment. Lines may end in LF, CR LF or a lone CR, in any mix.

## Judging all loads at once

Type `bands` to divide all loads into bands that share a verdict. Each band is as wide as it can be. Under one that could hunt are the stretches of falling cooling that its loads meet, with the temperature, cooling and duty at their ends:

    load> bands
    load < 40 W: no equilibrium, cooling is above the load
    40 <= load < 100 W: 1 equilibrium, stable
    100 <= load <= 130 W: several equilibria, WARNING: the cabinet could hunt between them
      35 to 45: cooling falls from 130 to 100 W, duty 40 to 60
    130 < load < 160 W: 1 equilibrium, stable
    load = 160 W: 1 equilibrium, not stable
    160 < load <= 300 W: 1 equilibrium, stable
    load > 300 W: no equilibrium, cooling is below the load

`bands 150 350` covers only the loads from 150 to 350 W, both included. The two numbers are written like loads, and the first can't be above the second.

## Changing the curve

Type `edit` to open the curve in your editor again. If you change it, you're asked whether to replace the curve, and a yes also saves it to the file, with the line endings that the editor gave it. If the edit isn't a valid curve, you're told why, and the previous curve stays in use.

If an edit would let the cabinet hunt at loads where the curve in use doesn't, you're shown those loads just before the question, and may still say yes or no. In the example, lowering the cooling at 45 degrees from 100 to 90.5 gives:

    WARNING: this edit lets the cabinet hunt at new loads
      90.5 <= load < 100 W

If the file isn't a valid curve at the start, a terminal offers to mend it, and every load that hunts is then new. Neither this warning nor a band that could hunt changes the exit code.

If the file was changed elsewhere while you worked, the question says so. At a terminal, only the word `overwrite` is a yes to it, in capitals or not, so that a `y` that you typed ahead can't erase a colleague's change.

## Keeping a log

To keep the answers while you read them, run:

    out/fan-curve stalling.curve | tee -i log

At a terminal, you see every question, warning and failure wherever the outputs go. Failures also go to standard error, so with `2>&1 | tee -i log` you see them twice. When the loads are piped in, warnings and failures only go to standard error.

## How figures are written

A temperature is an exact fraction, with its value to two places after it unless it's whole, as in `95/2 (~47.50)`.

Watts and duty are plain decimals, such as `228.4`, `0.25` and `-0.5`, with no trailing zeros or exponent, and no sign on zero. The value decides, so `97.50` and `195/2` both give `97.5`. If the decimal never ends, the figure stays a fraction: `220/3` in an answer's heading, and `220/3 (~73.33)` elsewhere.

A falling stretch's cooling and duty are rounded to the nearest hundredth, and to the even one if it's halfway, so 40.125 is `40.12` and 99.999 is `100`. But a load keeps all of its places where rounding could mislead you about it:
- **The ends of a band, or of a warning's range,** are never rounded, including those that you type after `bands`. A rounded end would put the loads next to it in the wrong band.
- **The load that heads an answer** isn't rounded if it has an equilibrium, since the temperatures are for exactly that load. One that has none is rounded, unless that would take it onto the curve or across it.

If the example's peak of 130 W were 130.1261234 W, you'd see:

    100 <= load <= 130.1261234 W: several equilibria, WARNING: the cabinet could hunt between them
      35 to 45: cooling falls from 130.13 to 100 W, duty 40 to 60

Nothing is rounded in working out an answer, or in your curve's file.

## Limits

**The editor**
- The editor must wait until you close it. One that returns at once has its work ignored, so give it its flag to wait, as in `VISUAL='code --wait'`.
- After `edit` in a pipe, the editor shares the pipe's input, so it can use up the loads that follow. They then get no answer, and if the editor exits with 0, nothing says so.
- Have your editor save in UTF-8. A bad byte can't be told from a U+FFFD that you typed, so a line with either counts as garbled. An edit is rejected if it has a garbled line that the curve in use doesn't have, character for character. When you mend the file at the start, the edit is compared with the file's text. A file that already holds U+FFFD still opens, and you can edit its other lines.

**The file**
- A failed save is reported once, when it happens. `quit` doesn't mention a curve that couldn't be saved.
- After a change elsewhere, only one of the two versions is kept. `overwrite` drops the other change, and a no drops yours.
- A change that another program makes in the instant of a save can be missed.
- A save parts hard links, so the file's other names keep the old curve. It can also change the file's owner and group.
- A file that's cut short inside its last number still opens, with the digits that are left.
- A curve is rejected if a comment holds U+2028, U+2029, U+0085, U+000B or U+000C, even at its end. Some editors show those five characters as line breaks, so a point after one would look like part of the curve. The message gives the line and the character.

**The terminal**
- The line editor at `load>` drops a typed Tab, so put spaces between the words of `bands`.
- There's no line editor, and so no history, on a dumb terminal or when the answers are redirected.
- Without the line editor, the terminal cuts a typed line of over 4,095 bytes short. If only the answers are redirected, as by `> log` or `| tee -i log`, a line of 4,095 bytes or more is refused. Otherwise the shortened line is answered, as it is on a dumb terminal with nothing redirected, or with `> log 2>&1`. Pipe such a load in.
- Use `tee -i`. Ctrl-C at `load>` stops a plain `tee`, and the next answer then ends the session.
- If a program that reads the answers holds one back for over 0.1 s, `load>` or a complaint can come before it, or land inside a line. After 0.5 s, an `edit` that you typed ahead can scramble it.
- An output that's sent to a second terminal counts as shown, so questions and failures may appear there instead.
- If the terminal can't be opened, as under `setsid` with both outputs redirected, questions and failures only go to standard error. The question about overwriting then counts as answered no, with a message.
- A panic's message only goes to standard error.

## What's proved

Stet's prover has checked that these statements hold for any curve and load, with numbers of any size. They rely on the claims of Stet's libraries, and say nothing of a run that panics or runs out of memory.

**Reading**
- A number is read as exactly the value that's written, and any other word is refused.
- A text is read as a curve exactly when it lists two or more points, each as three numbers, their temperatures strictly increase, and no comment holds one of the five characters that are listed under Limits. The curve then has just those points, in that order.
- That holds however its lines end: no point or comment runs on past a CR or an LF.

**Finding the equilibria**
- Every temperature that's found, including each one in an interval, has cooling exactly equal to the load.
- Every temperature on the curve whose cooling equals the load is found.
- An equilibrium is counted as stable exactly when cooling rises on each segment that it lies on.
- The equilibria are in order with a gap between any two, so none is repeated and no flat stretch is split.

**Printing the answer**
- An answer is for the load that was just typed, on the curve in use. It's a heading and a line for each equilibrium, and nothing else.
- The heading has their count, and has the warning exactly when there are several. If there's none, it rightly says which side of the load all of the curve's points are on.
- The heading's load is exactly the one that you typed. If that has no equilibrium, it may be the rounded load instead, which is then on the same side of all of the curve's points.
- Each line has its equilibrium's temperatures, and says "stable" or "not stable" as it was found to be.
- A printed fraction has the exact value. Reducing it is checked on every call, and the program panics if that goes wrong.
- Writing a figure as a plain decimal doesn't change its value. Where watts or a duty are rounded first, it's to the nearest hundredth, or the even one if it's halfway.

**Bands**
- The range is all loads, or exactly those from your first number to your second. Any other words after `bands` are refused.
- Every load in the range is in exactly one band, and no other load is in any. The bands are lowest first, and neighbors never share a verdict.
- A band's verdict agrees with the equilibria that are found if you type any one of its loads: whether there are none, one or several, whether a lone one is stable, and which side the cooling is on if there's none.
- The bands are for the curve in use, and are printed in order.

**The warning about an edit**
- Its ranges hold exactly the loads that have several equilibria on the edited curve and not on the curve in use, each in one range. When you mend the file at the start, they hold every load that has several.
- If there are such loads, the warning is printed before you're asked. Otherwise it isn't printed.

For both the bands and the warning, what's proved is the ranges and verdicts that are worked out. That the printed lines show each of them, with the right figures, is only tested. Both rely on a sort whose order is checked on every call, and the program panics if it's wrong.

**Replacing the curve**
- The curve in use always has strictly increasing temperatures, and none of those five characters in a comment. It's the one that the file held at the start, or else the latest edit that you accepted, including one that mends the file at the start.
- The editor starts from the curve in use, and the curve that you're asked about is one that it saved.
- An edit is never used or saved if it has a new line with U+FFFD in it. A line is new if it isn't in the curve in use, or in the file when you mend it at the start. An edit is only rejected for that, or for not being a curve.
- A curve is only accepted, and the file only written, after a yes to the question about replacing it. What's written is that curve's text, and a yes leads to a try at saving it, with the one exception below.
- In a pipe or on a dumb terminal, the first line that says y, yes, n or no, in capitals or not, decides the question, unless it's a terminal's question about overwriting. Where a yes-or-no question is drawn, Stet's prompt library reads your answer, and is given no default. How it reads the keys is only tested.
- If the file is seen to have been changed elsewhere, it's only overwritten at a terminal, after the question that says so was written without an error, and you answered `overwrite`. A piped session leaves it alone.

That you're asked about every edit that changes the curve and isn't rejected, and that what's written for your terminal reaches it, are only tested.

## What's only tested

The tests check the following on examples and generated inputs, and no proof covers them.

**Reading**
- Each line arrives as you typed or piped it. Commands are recognized, and every other line that isn't blank is taken as a load.
- A `bands` line is split into words at spaces and tabs.
- The keys work at a terminal, including y and n for yes and no, history and pasting.
- A rejection names the right line, where CR LF counts once, and the right character.

**Printing**
- The line for each band, stretch and range of a warning has the right figures, the right verdict, and the right `<`, `<=` or `=` at its ends.
- The right falling stretches are listed under a band, and the warning's ranges are lowest first and as wide as they can be.
- Each figure is a decimal, or is rounded, just where this page says so. In particular, the ends of a band or a warning's range aren't rounded. A decimal has no trailing zeros or signed zero.
- Fractions are in lowest terms, and the values after `~` are rightly rounded.
- At a point that isn't stable, cooling is rightly said to fall, peak or dip.
- The other messages and the exit codes are right.

**Editing and saving**
- Each bad byte from the editor arrives as U+FFFD, and its line endings arrive unchanged.
- You're asked about each valid edit that changes the curve, and your latest rejected edit is kept until you decline to mend it.
- A change that was made elsewhere is seen.
- A save reaches the file that you named, with the right mode. The file keeps one whole curve through a crash, a failing disk or a second engineer's save.

**The terminal**
- The editor, questions, warnings and failures appear on your terminal, dumb or not, wherever the outputs go. In a pipe, the warning goes to standard error.
- Answers reach the screen whole through `tee`.

The equilibria are also compared with a model that walks along small curves, and whole sessions with a model of the curve in use and its file. The bands, their stretches and the warning are compared with models that try one load at a time, and decimals with long division. The built program is run on 200,000 segments, on an edit of as many lines, on the bands and the warning for 200,000 points, and on a load of 20,000 digits.

## Working on the program

`stet prove --thorough` proves the claims, and `stet test --thorough --scripts` runs the tests. [NOTES.md](NOTES.md) has the rules that must always hold, and the smaller ones that this page leaves out.

| To change | Start in src/ at |
|-|-|
| The commands and exit codes | main.stet |
| How a curve or a number is read | curve.stet, text_lines.stet and fraction.stet |
| How equilibria and bands are found | equilibria.stet, bands.stet and stretches.stet |
| How answers are worded | report.stet, band_report.stet and figures.stet |
| Editing and saving | workbench.stet, which calls editor.stet, version.stet and replacement.stet |
| Terminals and pipes | session.stet, which lists the kinds of session, and dialog.stet |

A module's tests are beside it. Those in src/scenes/ run the whole program on a simulated machine, with a file for each subject, and the scripts in test/ run the built program.
