Cup final
9 of 10 devices placed. Frequencies are in MHz.

== Booth ==
Device       Kind                   Tune to  Spares
Lead mic     commentary microphone  470.100  534.000  501.775
Lead ear     commentary earpiece    554.000  607.900  581.500
Analyst mic  commentary microphone  470.500  533.650  502.125
Analyst ear  commentary earpiece    554.350  607.550  581.150
Only one device in the whole venue may be on a spare at a time.

== Pitch ==
Device        Kind         Tune to  Spares
Referee       microphone   518.500  locked
Reporter mic  microphone   471.000  533.300  502.475
Reporter ear  earpiece     554.800  607.200  580.800
Goal mic      microphone  KEEP OFF
Only one device in the whole venue may be on a spare at a time.

== Tunnel ==
Device         Kind        Tune to  Spares
Stadium host   microphone  519.050  locked
Interview mic  microphone  470.100  534.000  502.125
Only one device in the whole venue may be on a spare at a time.

== Left out ==
Goal mic (Pitch) tunes 517.500-519.600 in steps of 300 kHz.
Every frequency is blocked: 3 by occupied channels, 4 by transmitters, 1 by mixing.
  517.500-518.100  in or beside TV 21 (512.000-518.000)
  518.400-518.700  too close to Referee (518.500)
  519.000-519.300  too close to Stadium host (519.050)
  519.600          2 x Stadium host (519.050) - Referee (518.500) hits this device
