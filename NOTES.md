# Notes

## Open questions
- **Is it all right that Ctrl-C at `load>` stops a plain `tee`?** The ticket gave up only history for whole answers. But the one terminal mode that echoes keys and keeps late lines whole also sends Ctrl-C to the whole pipeline. The program survives it, and so does `tee -i`, which README.md advises.

## Rules that must always hold
1. Every temperature that I'm given has cooling exactly equal to my load, on the straight line between its two neighboring points.
2. No steady temperature is missed, and a flat stretch that matches my load is given whole.
3. An equilibrium is called stable exactly when cooling rises with temperature there.
4. No equilibrium is listed twice, and my load is flagged exactly when it has several separate ones.
5. A curve whose temperatures don't strictly increase is never used, and my previous curve stays in use.
6. My curve and its file are replaced only after I say yes.
7. A change that was made to the file elsewhere is only overwritten after I'm shown the question about it at a terminal, and answer `overwrite`.
8. Every point that I write on a line of its own is in the curve, or the curve is rejected, however its lines end.
9. No edit brings a newly garbled line into my curve or its file.
10. Every load in the range is in exactly one band, whose verdict agrees with what I'm told when I type that load.
11. Before I'm asked to accept an edit, I'm shown exactly the loads that it would newly let hunt.
12. At a terminal, I see every question and every failure, wherever the outputs go.
13. No curve is used that has U+2028, U+2029, U+0085, U+000B or U+000C in a comment.

## Other rules
- A curve needs at least two points, and its file must exist and be UTF-8. A link inside /tmp or `TMPDIR` that leads out of that folder is refused.
- Only LF, CR LF and a lone CR end a curve's line, and a rejection's line numbers count each as one. A CR is never a space between numbers or part of a comment. A lone CR doesn't end a piped load.
- A rejection for a break in a comment names the first one, and comes before any fault in that line's numbers.
- No number has a range or a limit on its digits. Temperature and duty are in the engineer's own units, and duty affects no answer.
- An equilibrium is only stable if cooling rises on both sides of it. So a peak, a dip and a flat stretch are not stable, even a flat stretch between two rises. At an end of the curve, its one segment decides.
- The value after `~` is rounded to the nearest hundredth, and to the even one if it's halfway.
- Watts and duty are written as decimals, with no `~`, exponent or trailing zeros, and zero has no sign. If the decimal never ends, the figure is written like a temperature, except that an answer's heading has no `~` part.
- A falling stretch's cooling and duty are rounded like the value after `~`, so its two ends may read the same.
- The ends of a band or of a warning's range are never rounded, including those that I type after `bands`.
- The load that heads an answer is only rounded if the answer is just as true of the rounded load: neither has an equilibrium, and they're on the same side of the curve. The answer is always worked out for the load that I typed.
- A load with no equilibrium is told whether cooling is above or below it on the whole curve.
- Only spaces and tabs separate the words of a `bands` line. A line whose first word is `bands` and that has no valid range is refused with the usage, which doesn't repeat the line.
- The warning about an edit compares it with the curve in use, whatever the file holds by then. It's shown once for each edit, even if the question has to be repeated.
- At a terminal, that warning is shown on the terminal even if standard output, standard error or both go to a file.
- A session is at a terminal if its standard input is one. A piped session's failures only go to standard error.
- An output that's sent to a second terminal counts as shown, so questions and failures may appear there instead.
- Answers that couldn't be written are reported when the session ends. If their reader has gone, the program ends at once with 141, and says nothing.
- `load>` isn't a question, so it may go to the file that standard error goes to.
- When a garbled line is compared with the previous ones, its place, its ending and a byte-order mark at the start of the text don't count. It's reported before any other fault in the edit, and its bad bytes are U+FFFD when it's reopened.
- After a rejection, a terminal offers to reopen the rejected text. If the file itself is rejected at the start and isn't mended, the program ends.
- A confirmed edit is saved to the file, and one that's declined is dropped. Ctrl-C or the end of the input at a question means no.
- If the editor exits with an error, the previous curve stays, and the message says where any changes were left. If that happens while a rejected edit is being mended, that edit is kept, and the engineer is asked again whether to mend it.
- A confirmed curve that can't be saved is still used, and the next `edit` offers to save it again. A curve that was read from a pipe or a device can be edited, but never saved.
- `edit` opens the curve in use, and doesn't reread the file. If the file was deleted, a yes makes it again, with the mode that the umask gives any new file. A file that still exists keeps its mode.
- An edit that changes nothing doesn't offer to restore a file that was deleted or changed elsewhere.
- Any answer may be typed ahead, even `overwrite`, which is read once its question is on the screen.
- If the terminal can't be opened, as under `setsid` with both outputs redirected, questions and failures only go to standard error. The question about overwriting then counts as answered no, with a message.
- A pipe never overwrites a change that was made elsewhere. Its `y` puts the curve in use, but the file is left alone, with a message and exit code 1.
- In a pipe, `edit` still runs the editor, which shares the input, so that a script can drive `ed`. If the curve was changed and is valid, the lines that follow are read as the answer until one is y or n.
- With the answers redirected, `load>` and a complaint wait until the latest answer has had 0.1 s to reach the screen, and the editor until it has had 0.5 s. A line that's typed before then gets no `load>`.
- Ctrl-C at `load>` drops the line. But on a dumb terminal, or if both outputs are redirected, it ends the program, there and at a question, and the edit isn't saved.
- History lasts for one session. A paste of several lines is answered line by line.
- The exit code is 1 if there's no valid curve to start with, or if anything was refused or failed in a piped session. It's 2 for a wrong command line or a file or input that can't be read, and 101 if the answers can't be written.
