Crop rotation, Jan 2027 - Dec 2030
Winter is Nov-Feb.

Top Field: 6 ha, 14.5 m high
============================
past  Wheat        Sep 2026 - Jul 2027  48 t
   1  Kale         May 2028 - Dec 2028  54 t
   2  Fodder beet  Apr 2029 - Oct 2029  96 t
   3  Cover rye    Nov 2029 - Mar 2030   0 t
   4  Barley       Apr 2030 - Sep 2030  33 t
   5  Wheat        Oct 2030 - Aug 2031  48 t
      ! Too soon: 0 months after Barley (Sep 2030); the gap for Cereals is 12

Bare:           Aug 2027 - Apr 2028, Jan 2029 - Mar 2029
Bare in winter: Nov 2027 - Feb 2028, Jan 2029 - Feb 2029
Feed:           2027: 48 t, 2028: 54 t, 2029: 96 t, 2030: 33 t, Later: 48 t

Church Piece: 4.5 ha, 9 m high
==============================
past  Beans      Feb 2026 - Sep 2026     18 t
   1  Barley     Mar 2027 - Aug 2027  24.75 t
   2  Grass ley  Sep 2027 - Aug 2028     45 t
   3  Beans      Oct 2028 - May 2029     18 t
      ! Too soon: 24 months after Beans (Sep 2026); the gap for Legumes is 36
   4  Wheat      Sep 2029 - Jul 2030     36 t
   5  Grass ley  Aug 2030 - Jul 2031     45 t

Bare:           Jan 2027 - Feb 2027, Sep 2028, Jun 2029 - Aug 2029
Bare in winter: Jan 2027 - Feb 2027
Feed:           2027: 24.75 t, 2028: 45 t, 2029: 18 t, 2030: 36 t,
                Later: 45 t

Long Meadow: 8 ha, 3.2 m high
=============================
past  Barley       Mar 2026 - Aug 2026   44 t
   1  Maize        Apr 2027 - Sep 2027  112 t
   2  Wheat        Oct 2027 - Aug 2028   64 t
   3  Rest         Sep 2028 - Feb 2029
   4  Fodder beet  Apr 2029 - Oct 2029  128 t
   5  Cover rye    Nov 2029 - Mar 2030    0 t
   6  Maize        Apr 2030 - Sep 2030  112 t

Bare:           Jan 2027 - Mar 2027, Sep 2028 - Mar 2029, Oct 2030 - Dec 2030
Bare in winter: Jan 2027 - Feb 2027, Nov 2028 - Feb 2029, Nov 2030 - Dec 2030
Feed:           2027: 112 t, 2028: 64 t, 2029: 128 t, 2030: 112 t, Later: 0 t

River Ham: 10 ha, 1.8 m high
============================
past  Grass ley  Apr 2026 - Mar 2027  100 t
   1  Grass ley  Apr 2027 - Mar 2028  100 t
   2  Maize      Apr 2028 - Sep 2028  140 t
   3  Cover rye  Oct 2028 - Feb 2029    0 t
   4  Kale       May 2029 - Dec 2029   90 t
   5  Barley     Mar 2030 - Aug 2030   55 t

Bare:           Mar 2029 - Apr 2029, Jan 2030 - Feb 2030, Sep 2030 - Dec 2030
Bare in winter: Jan 2030 - Feb 2030, Nov 2030 - Dec 2030
Feed:           2027: 100 t, 2028: 240 t, 2029: 90 t, 2030: 55 t, Later: 0 t

Feed from the whole farm
========================
2027   284.75 t
2028      403 t
2029      332 t
2030      236 t
Later      93 t
