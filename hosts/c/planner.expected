06:00 Guraidhoo
  take   bottles
  take   kitchen waste
  take   harbor rubble
  depth  bow 592/470 mm, stern 591/469 mm
  depart 06:00 to 12:13
  depart 17:52 to 22:00
07:10 Maafushi
  take   cartons
  take   guesthouse waste
  leave  foam boxes: with it, a heap is too high
  depth  bow 699/687 mm, stern 690/678 mm
  depart 07:10 to 10:38
  depart 19:17 to 22:00
10:40 Gulhi
  take   fish waste
  leave  old seawall: with it, the channel is too shallow at every departure
  leave  boatyard scrap: with it, the barge tilts too far
  depth  bow 728/716 mm, stern 752/740 mm
  depart 19:38 to 22:00
21:43 Thilafushi
