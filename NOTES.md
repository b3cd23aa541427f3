# Notes

## Open questions about the spec
- **Does a late finding or exemption rewrite the past?** Here it doesn't. It moves the charge from the time of the decision, and a freeze that had already begun still has to be left in the usual way.
- **May a freeze lift if nobody recorded a follow-up task?** Here it may. Only required tasks that have been opened hold it.
- **How much missing data is too much?** The spec only says that it's no success. Here a freeze also needs counts for the latest hour and for 90% of the window, or switching off the monitoring would wait it out. Each service can set that share.
- **What is "possible" for the earliest thaw?** With unlimited traffic it would always be the next hour. Here no future hour is better than the best one in the window.

## Rules that must always hold
1. Each failed request is charged to exactly one budget, or to a recorded exemption.
2. A service that has overspent its allowance is frozen, and so is its team.
3. A freeze lifts only when the budget has recovered past the exit threshold and the required follow-up tasks are done.
4. An hour without data earns no allowance, and never improves a standing.
5. A standing depends only on what was known at the time, and not on the order of the records.
6. A freeze never lifts before the earliest thaw that was reported, unless a charge moves or traffic beats the window's best hour.
