# Notes

## Rules that must always hold
1. In paging mode, one swipe and its steadily fading tail never turn more than one page.
2. Once my wheel is recognized, each notch is exactly one step.
3. When I clearly reverse, a new gesture starts, and nothing left over from the old direction counts for it or against it.
4. A fresh swipe counts, even while the last one is still fading.
5. A gesture keeps to one axis and one direction, and its updates add up to its totals.
6. An event that is refused changes nothing, and no event crashes my program.
