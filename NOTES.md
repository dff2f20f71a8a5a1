# Notes

## Open questions
- **How does the operator take schedules?** SPEC.md names no protocol, so README.md defines a small one over HTTP. A real operator needs an adapter that keeps its promises.
- **What should a later version say of a rejected amount, once its cutoff has passed?** It repeats what was last delivered, because going back to the accepted amount would alter a closed quarter hour.
- **How is a partner chased?** By reminders that the operator passes on. The keeper never adopts a partner's figure: only the trade file changes an amount.
- **Which market is it?** The defaults are Europe/Berlin and a cutoff 15 minutes before each quarter hour begins. Both are options.

## Rules that must always hold
1. A quarter hour past its cutoff is never altered in a later version.
2. Each day has exactly the right number of quarter hours, including days when the clocks change.
3. Acceptance of an old version never marks a newer one accepted.
4. For each quarter hour that's still open, a new version says exactly what our trades net to.
5. A version number never stands for two different schedules, even after a crash.
6. Nothing is shown as agreed unless the operator accepted the amount that we traded, and no partner is known to dispute it.
