Cup final
9 of 10 devices placed. Frequencies are in MHz.

== Booth ==
Device       Kind                   Tune to
Lead mic     commentary microphone  470.100
Lead ear     commentary earpiece    554.000
Analyst mic  commentary microphone  470.500
Analyst ear  commentary earpiece    554.350

== Pitch ==
Device        Kind         Tune to
Referee       microphone   518.500
Reporter mic  microphone   471.000
Reporter ear  earpiece     554.800
Goal mic      microphone  KEEP OFF

== Tunnel ==
Device         Kind        Tune to
Stadium host   microphone  519.050
Interview mic  microphone  470.100
