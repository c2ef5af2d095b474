# Reviews

## 2027-01-09, of f09d3aa

One bug was found. The program wasn't changed.

**Tried,** on the page in Chromium with a software GPU: the tools and controls by mouse, touch and keys, drags that leave the picture, rides, picking, double taps, a time-lapse to 1:15:00, and the controls' sizes in 320 windows with the record open and closed. Tried by the page's orders, with no page: 38 more four-hour runs, most with "New lane" pressed every 1 to 10 minutes, the same road at three paces and two frame rates, and 24 sessions of 6,000 random orders. Nothing panicked, no vehicles met, and the 27 long runs that checked README.md's bounds and the liters kept to them. No real GPU or phone was tried.

### Bug

**1. A drag that runs off the picture goes on working, at the other end of the road.**

- **Input.** At 1280 by 720, pause, press "New road" and open the record. The picture now ends at x = 870. With Bump, click at y = 440 and x = 40, 100, 160, 220, 280 and 340. The near lane reads 17 cm and 2.76 m. Take the blade, press at (700, 440), drag right to (1250, 440), which is over the record, and let go.
- **Right answer.** The road is graded from x = 700 to the picture's edge, and the six bumps stay, since the pointer was never near them. README.md says "A tool works just where you point", and that the blade grades along the pointer's line "and nowhere else".
- **What it did.** The blade came back in at the picture's left edge, 870 pixels from the pointer, and shaved off all six bumps. The lane read "none", and "On the blade" 1,434 L. There's no undo.
- **The shovel does the same.** On that new road, with Bump, press at (850, 400) and drag to (1250, 400). That should leave one bump, and 154,085 L on the road. It left seven, and 156,996 L, with the extra ones along the left of the picture. It also happens by touch (at 1366 by 1024), and with the record closed when the mouse is dragged out of the window's side.

### For the owner to decide

Each of these was seen. They're limits that README.md gives, or look deliberate.

1. **Should tries in one lane be able to change the yardstick's result?** Empty the far lane, and give the near one five trucks at 7 km/h. Left alone, the near lane reads 13 cm after an hour and 19 cm after four. With "New lane" pressed in the far lane every 3 minutes, it reads 9 cm and 5 cm, and ends with 5,400 L less gravel. Pressed every minute, it ends at "none". No press changes a cell of it, so the record gives it no mark. At 22 km/h its ripples stayed the same, though it lost about 7,000 L more.
2. **Should the page say when a new lane lies low?** On a paused new road, dig 20 potholes along the far lane, and put bumps in the near one until the shoulders are bare. "New lane" lays the far lane 3.7 cm low, with no notice of that. Ten seconds later it has spilled 4,000 L onto the shoulders, and is up to 16 cm low.
3. **Should a ride count as a drag?** During a ride in time-lapse, one click of about an eighth of a second left three bumps. On a paused new road, holding the blade still and pressing R graded a strip and picked up 340 L. README.md says that looking around moves no gravel, but a test asks for a ride to carry a held blade along.
4. **Should the picture line up with the maps again after a ride?** It stays turned to where the ride ended, even after "New road", and the road has no meter marks. After one short ride, a bump in the middle of the picture showed at 32 m on its map.
5. **Should there be a way to drop a pick?** Once an entry is picked, the record stops following the latest one, even if the latest is what was picked. That lasts until "New road", or until the entry is dropped twenty minutes later.
6. **Should long swells read "none"?** A row of eight bumps reads 17 cm when they're 4.0 m apart, and "none" at 4.1 m, as a flat lane does.
7. **Should "New road", "New lane" or a reload ask first?** N does either of the first two at once, and in a small window the choice of lane that decides which is hidden behind "More". At 640 by 360, a double tap on "New lane" also put its second tap on the road, and heaped 44 L of a bump at the near lane's edge.

## 2027-01-09, a second review, of 7f88203

Three more bugs were found. The program wasn't changed, so the bug in the review above is still open too.

**Tried,** on the built page in Chromium with a software GPU and emulated touch: swipes, pinches, two fingers, turning the phone with "More" open, Space mixed with the mouse, both sliders, a crash of the browser's GPU process, grading a worn road, picking in a full record as its entries drop, memory over an hour of road time, and whether all of the controls and the record show in 294 windows. Tried by the page's orders, with no page: 42 four-hour runs whose speed or vehicles change on the way, four runs of 48 hours, 48 busy roads laid afresh four times running, and 24 new roads at a crawl. The long runs kept to README.md's three bounds, checked each minute or, in 48 hours, seven times. All of the busy roads had ripples by three minutes. No real GPU or phone was tried.

### Bugs

**1. With "More" open, a stroke along the road leaves the page, and the road and its record are lost.**

- **Input.** Come to the page from another one, by touch at 844 by 390. Run it to 1:41, pause, take the blade and tap "More". Then drag a finger along the road, from (127, 164) to (506, 164).
- **Right answer.** The controls fold away and the road is kept, as after a tap there. With "More" closed, the same stroke grades the road.
- **What it did.** The browser took the stroke for its Back gesture, and left the page with no warning. Forward brought back the first picture, at 0:40.
- **Also seen** at 360 by 640. At 1366 by 768, it happens when a drag to the right begins on the "Blade" button, or 4 pixels to the left of the record's chart. At 844 by 390, a stroke of 300 pixels was enough, and one of 200 wasn't. This was desktop Chromium with emulated touch, and a phone's browser may differ.

**2. The blade can't smooth a lane that has lost some gravel, however often it's dragged.**

- **Input.** At 1280 by 720, pause and press "New road". Drag Pothole across the whole picture three times, at y = 430, 490 and 460. Run the time-lapse to 5:01 and pause, when the near lane reads 15 cm. Drag the blade across the whole picture at y = 420, 460 and 500, five times over.
- **Right answer.** The ripples are graded away. README.md and the page's hint say that the blade shaves the crests into the troughs, and no limit says otherwise. With no potholes, the first three strokes take the lane from 12 cm to "none".
- **What it did.** After all fifteen strokes the lane still read 15 cm, with 0 L on the blade, and the page didn't say why. With just the first drag of Pothole, it went from 12 cm to 9 cm and stayed there.
- **It can happen with no shovel.** After four hours of the first picture's cars at 36 km/h, six strokes along the near lane left it at 16 cm. That was tried with no page.

**3. The record's maps stay blank after the browser's GPU comes back.**

- **Input.** Run for a minute, pause, and open the record. Have the browser lose its GPU, as DevTools' `Browser.crashGpuProcess` does, and wait for the page's notice to go.
- **Right answer.** The maps show their stripes again, as the picture shows the road.
- **What it did.** Both maps were empty beside a full chart, even after another entry was picked. Nothing is lost, since closing and opening the record brings them back.

### For the owner to decide

Each of these was seen.

1. **Should "Record" stay where it is when it's pressed?** From 1280 by 720 upward, closing the record moves other controls under the pointer, so a second click meant to open it again changes the traffic. It added a car at 1366 by 768, and set both lanes to 33 km/h at 1536 by 864.
2. **Should the tools work while the GPU is away?** While the page said "Your road is kept until it's back", a click on the picture heaped a bump of 485 L.
