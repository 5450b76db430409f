# Notes

## Open questions
- **Does one day's weather depend on the day before?** The spec gives only daily chances, so days are taken as independent. If bad weather comes in spells, the real chance will differ.
- **How many is "about a dozen"?** Each scene doubles the time and the memory, so more than 20 scenes are refused.
- **What's the weather on an extra day?** The user may list spare days with their own chances. Otherwise it's the day after the last, with the last day's chances.
- **Can scenes share a permit?** Each scene has its own dates here, and a longer permit is valued for one scene at a time.

## Rules that must always hold
1. No scene is scheduled twice.
2. No scene is scheduled outside its permit, or in weather that doesn't suit it.
3. A morning's choice never depends on weather that hasn't happened yet.
4. No other way of choosing has a higher chance of finishing.
5. The chance is exact: it's just what I get by following the sheet.
6. An impossible shoot has a chance of exactly zero, and a possible one never does.
