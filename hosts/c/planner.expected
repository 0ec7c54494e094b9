Amara calls Houston: Sun 13:20:00 UTC, video in the cabin
  hard stop: Sun 13:50:00 UTC
  backup: Sun 14:50:00 UTC, voice in the cabin
Kenji calls Tsukuba: Sat 12:24:00 UTC, video in the cupola
  hard stop: Sat 12:54:00 UTC
  backup: Sun 12:00:00 UTC, video in the cabin
Lucia calls Madrid: Sat 12:54:00 UTC, video in the cupola
  hard stop: Sat 13:24:00 UTC
  backup: Sun 12:30:00 UTC, video in the cabin
Lucia calls Madrid: Sat 14:14:00 UTC, video in the cabin
  hard stop: Sat 14:44:00 UTC
  backup: Sun 13:50:00 UTC, voice in the cabin
Amara can't call Honolulu: they're never free together for long enough

Planned again on Saturday at 13:00 UTC:
Amara calls Houston: Sun 13:20:00 UTC, video in the cabin
  hard stop: Sun 13:50:00 UTC
  backup: Sun 14:50:00 UTC, voice in the cabin
Kenji calls Tsukuba: Sun 12:00:00 UTC, video in the cabin
  hard stop: Sun 12:30:00 UTC
  backup: none
Lucia calls Madrid: Sat 12:54:00 UTC, video in the cupola
  hard stop: Sat 13:24:00 UTC
  backup: Sun 12:30:00 UTC, video in the cabin
Lucia calls Madrid: Sat 14:14:00 UTC, voice in the cabin
  hard stop: Sat 14:44:00 UTC
  backup: Sun 13:50:00 UTC, voice in the cabin
Amara can't call Honolulu: they're never free together for long enough
Tell Kenji and Tsukuba:
  the call was Sat 12:24:00 UTC, video in the cupola
    and is now Sun 12:00:00 UTC, video in the cabin
  the backup was Sun 12:00:00 UTC, video in the cabin
    and is now off
Tell Lucia and Madrid:
  the call was Sat 14:14:00 UTC, video in the cabin
    and is now Sat 14:14:00 UTC, voice in the cabin
