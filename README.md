# Fan Curve Equilibrium Workbench

Finds every temperature at which a cabinet can settle for a given heat load, as an exact fraction. It says whether each is stable, and flags a load that has several.

## Running it

    stet build -o out/fan-curve
    out/fan-curve stalling.curve

A curve file has a point on each line: a temperature, the fan duty, and the cooling in watts. Temperatures must strictly increase. A number can be written as `40`, `-2.5` or `130/3`, and `#` starts a comment. [stalling.curve](stalling.curve) is an example.

The curve opens in the editor that `VISUAL` or `EDITOR` names. If you change it, you're asked whether to replace the curve, which also saves it to the file. Then type heat loads in watts, and use the up arrow for earlier ones:

    load> 110
    110 W: 3 equilibria, WARNING: the cabinet could hunt between them
      95/3 (~31.67): stable, cooling rises
      125/3 (~41.67): not stable, cooling falls
      275/6 (~45.83): stable, cooling rises
    load> 160
    160 W: 1 equilibrium
      50 to 60: not stable, cooling is flat

Type `edit` to change the curve again, `help` for a reminder, and `quit` or Ctrl-D to leave. Loads can also be piped in, and then the editor isn't opened first:

    printf '110\n160\n' | out/fan-curve stalling.curve

## What's proved

For any curve and load, with numbers of any size:
- Every temperature that's found, including each one in an interval, has cooling exactly equal to the load.
- Every temperature on the curve whose cooling equals the load is found.
- An equilibrium is counted as stable exactly when cooling rises on each segment that it lies on.
- The equilibria are in order with a gap between any two, so none is repeated and no flat stretch is split.
- A list of points becomes a curve exactly when there are two or more and their temperatures strictly increase.
- The curve in use always has strictly increasing temperatures. It's replaced, and its file is written, only after the question about that came back as yes.

Each time a fraction is reduced for printing, it's checked to keep its value.

## What's only tested

Reading numbers, curve files and yes-or-no answers; the printed text, including lowest terms, the rounded values and the warning; the prompt and the editor; that a confirmed edit is the curve that's then used; and that the file keeps one whole curve through a crash, a failing disk or a second engineer's save. The equilibria are also compared with a model that walks along small curves, and the built program is run on 200,000 segments and on a load of 20,000 digits.
