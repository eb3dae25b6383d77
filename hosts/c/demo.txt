8:00 Ada texts that she's safe.
     to Ada: please call Eve, Ben, Cruz
8:02 Cruz texts that he's safe.
     to Ada: please call Eve, Ben
     to Cruz: please call Diaz, Fox
8:05 Cruz reaches Diaz, who is safe.
8:06 Cruz has heard that Eve is fine.
     refused: that's only hearsay
8:08 Cruz finds that Fox's line is dead.
8:20 There has been no word from Ada.
     to the coordinator: Ada has gone silent
     to Ada: nothing more for now
     to Cruz: please call Eve, Ben
8:21 The coordinator asks who is left.
     unreached: Eve, with Cruz
     unreached: Gray, with the coordinator (stranded)
     unreached: Hale, with the coordinator (stranded)
     unreached: Ito, with the coordinator (stranded)
     unreached: Fox, with the coordinator (stranded)
     unreached: Ben, with Cruz
8:23 Cruz reaches Eve, who needs help.
8:25 Cruz reaches Ben, who is safe.
8:26 Cruz offers to walk up to a kilometer.
     to Cruz: please visit, starting from Cruz's door
       Gray (200 m) by Elm Street
       Fox (0 m)
       Hale (120 m) by Quay Walk
       Ito (0 m)
       and then walk home (320 m) by Quay Walk, then Elm Street
8:27 Elm Street is flooded.
     to Cruz: please visit, starting from Cruz's door
       Gray (550 m) by Mill Lane, then Oak Road
       Fox (0 m)
       Hale (120 m) by Quay Walk
       Ito (0 m)
       and then walk home (670 m) by Quay Walk, then Oak Road, then Mill Lane
8:37 Cruz sees that Gray is safe.
8:38 Fox borrows a phone, and texts that all is well.
     to Cruz: please visit, starting from Gray's door
       Hale (120 m) by Quay Walk
       Ito (0 m)
       and then walk home (670 m) by Quay Walk, then Oak Road, then Mill Lane
8:40 Cruz sees that everyone in Hale's building is safe.
     taken for Hale, Ito
8:41 The coordinator asks who is left.
     needs help: Eve
8:42 Elm Street is clear again.
8:43 A tree falls across Mill Lane, while Cruz is walking home.
     to Cruz: keep off Mill Lane. From the door, walk home (320 m) by Quay Walk, then Elm Street
8:45 Elm Street floods again.
     to Cruz: keep off Elm Street. There's no open way home
     to the coordinator: Cruz has no open way home
