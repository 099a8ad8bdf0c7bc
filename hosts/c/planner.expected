06:00 Guraidhoo
  take   bottles
  take   kitchen waste
  take   harbor rubble
  depth  bow 592/470 mm, stern 591/469 mm
  depart 06:00 to 12:13
  depart 17:52 to 22:00
07:10 Maafushi
  take   cartons
  take   guesthouse waste
  leave  foam boxes: with it, a heap is too high
  depth  bow 699/686 mm, stern 691/678 mm
  depart 07:10 to 10:38
  depart 19:17 to 22:00
10:40 Gulhi
  take   fish waste
  leave  old seawall: with it, the channel is too shallow at every departure
  leave  boatyard scrap: with it, the barge tilts too far
  depth  bow 729/715 mm, stern 753/740 mm
  depart 19:38 to 22:00
21:43 Thilafushi

The whole round, planned before sailing
06:00 Guraidhoo
  take   bottles at 06:00
  leave  harbor rubble: with it, load 0 of stop 0 is refused because the barge tilts too far
  leave  kitchen waste: with it, load 1 of stop 1 is refused because the barge tilts too far
  depth  bow 300/280 mm, stern 353/332 mm
  depart 06:10, with 415 mm to spare
07:20 Maafushi
  take   cartons at 07:20
  take   guesthouse waste at 07:30
  leave  foam boxes: with it, load 2 of stop 1 is refused because a heap is too high
  depth  bow 410/493 mm, stern 456/539 mm
  depart 07:40, with 351 mm to spare
11:10 Gulhi
  take   fish waste at 11:10
  leave  old seawall: with it, stop 2 has no departure
  leave  boatyard scrap: with it, load 2 of stop 2 is refused because the barge tilts too far
  depth  bow 444/529 mm, stern 521/606 mm
  depart 18:57, with 2 mm to spare
21:02 Thilafushi
