[owl]
  /\___/\
 ( (O,O) )
 /)  "  (\_
 \\ vvv //
   ^^-^^

[penguin]
  .#####.
  #(o o)#
 /#  V  #\_
 \#     #/
  <_>-<_>

[cat]
  /\___/\
 =( o.o )=
   ) ^ (___
 (/     \
  \(")(")

[fox]
 /\_____/\
 \ o   o /
  '-\./-'__
<##/   \
   U---U

[walrus]
  .-----.
 (  o o  )
 (=(:Y:)=)_
(   V V   )
 <__,-,__>

[frog]
  (o)_(o)
 ( \___/ )
  /     \__
/\ |   | /\
\_/^---^\_/

[bowler]
   .---.
 _(_____)_

[stetson]
   /-v-\
\_/_____\_/

[crown]
  o  o  o
  |\/^\/|

[helmet]
 (  .-.  )
  \/ooo\/

[fez]
    ___,
   /___\*

[nightcap]
    .---.
   /___\ \@

[trumpet]
 \'''/
  \ /
  ||E
 (||E
--||
   U

[banjo]
  =H=
   H
   H
  .H.
-( = )
  '-'

[lollipop]
  .--.
 ((@) )
  '--'
   |
---|

[carrot]
  \|/
 .-'-.
 \ - /
  \-/
---V

[umbrella]
  .-'-.
 /_____\
    |
    |
----J

[balloon]
  .--.
 (    )
  '..'
   )
--'

[unicycle]
        ==T==
        /-|-\
        \_o_/

[skateboard]
  \_______________/
     (o)     (o)

[canoe]
(\___________________/)
 \___________________/
~ ~~ ~~~ ~~ ~~~ ~~ ~

[bathtub]
 ,o_________________Oo
 \                   /
  '-d-------------b-'

[rocket]
   |\____________
==>|  o   o   o  \__
 =>|/''''''''''''/

[broomstick]
\\\\_
>>>>_#================
////

[rain]
  .--.__              __.--.
 (______)  /    /    (______)
  / / /      /    /    / / /

[snow]
 *    .   *     .    *   .  *
   .    *    *     .    *
 *   *     .    *     *    *

[moon]
   .-,      .           .
  ( (            .          .
   '-'  .            .

[comet]
 .        - - -- --==_    .
       - - -- --===(_@)
   .                        .

[mountains]
   /\                  /\
  /^^\/\            /\/^^\
 /    \ \          / /    \

[pyramids]
   /\                   /\
  /__\\         O      /__\\
 /_|__\\              /__|_\\

[stars]
*.
*
.

[hearts]
<3.
<3
<3

[waves]
~
(
)

[zigzags]
/\
/
\

[chains]
O=
O
|

[rope]
S
S
S
