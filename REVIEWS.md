# Reviews

## 2027-01-09, of f09d3aa

One bug was found. The program wasn't changed.

**Tried,** on the page in Chromium with a software GPU: the tools and controls by mouse, touch and keys, drags that leave the picture, rides, picking, double taps, a time-lapse to 1:15:00, and the controls' sizes in 320 windows with the record open and closed. Tried by the page's orders, with no page: 38 more four-hour runs, most with "New lane" pressed every 1 to 10 minutes, the same road at three paces and two frame rates, and 24 sessions of 6,000 random orders. Nothing panicked, no vehicles met, and the 27 long runs that checked README.md's bounds and the liters kept to them. No real GPU or phone was tried.

### Bug

**1. A drag that runs off the picture goes on working, at the other end of the road.**

- **Input.** At 1280 by 720, pause, press "New road" and open the record. The picture now ends at x = 870. With Bump, click at y = 440 and x = 40, 100, 160, 220, 280 and 340. The near lane reads 17 cm and 2.76 m. Take the blade, press at (700, 440), drag right to (1250, 440), which is over the record, and let go.
- **Right answer.** The road is graded from x = 700 to the picture's edge, and the six bumps stay, since the pointer was never near them. README.md says "A tool works just where you point", and that the blade grades along the pointer's line "and nowhere else".
- **What it did.** The blade came back in at the picture's left edge, 870 pixels from the pointer, and shaved off all six bumps. The lane read "none", and "On the blade" 1,434 L. There's no undo.
- **The shovel does the same.** On that new road, with Bump, press at (850, 400) and drag to (1250, 400). That should leave one bump, and 154,085 L on the road. It left seven, and 156,996 L, with the extra ones along the left of the picture. It also happens by touch (at 1366 by 1024), and with the record closed when the mouse is dragged out of the window's side.

### For the owner to decide

Each of these was seen. They're limits that README.md gives, or look deliberate.

1. **Should tries in one lane be able to change the yardstick's result?** Empty the far lane, and give the near one five trucks at 7 km/h. Left alone, the near lane reads 13 cm after an hour and 19 cm after four. With "New lane" pressed in the far lane every 3 minutes, it reads 9 cm and 5 cm, and ends with 5,400 L less gravel. Pressed every minute, it ends at "none". No press changes a cell of it, so the record gives it no mark. At 22 km/h its ripples stayed the same, though it lost about 7,000 L more.
2. **Should the page say when a new lane lies low?** On a paused new road, dig 20 potholes along the far lane, and put bumps in the near one until the shoulders are bare. "New lane" lays the far lane 3.7 cm low, with no notice of that. Ten seconds later it has spilled 4,000 L onto the shoulders, and is up to 16 cm low.
3. **Should a ride count as a drag?** During a ride in time-lapse, one click of about an eighth of a second left three bumps. On a paused new road, holding the blade still and pressing R graded a strip and picked up 340 L. README.md says that looking around moves no gravel, but a test asks for a ride to carry a held blade along.
4. **Should the picture line up with the maps again after a ride?** It stays turned to where the ride ended, even after "New road", and the road has no meter marks. After one short ride, a bump in the middle of the picture showed at 32 m on its map.
5. **Should there be a way to drop a pick?** Once an entry is picked, the record stops following the latest one, even if the latest is what was picked. That lasts until "New road", or until the entry is dropped twenty minutes later.
6. **Should long swells read "none"?** A row of eight bumps reads 17 cm when they're 4.0 m apart, and "none" at 4.1 m, as a flat lane does.
7. **Should "New road", "New lane" or a reload ask first?** N does either of the first two at once, and in a small window the choice of lane that decides which is hidden behind "More". At 640 by 360, a double tap on "New lane" also put its second tap on the road, and heaped 44 L of a bump at the near lane's edge.
