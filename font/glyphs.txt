// Pantry Sans
//
// Each line is a character, the margin on each side of it, and its outlines, with | between them.
// An outline is `ink` or `hole`, and then the corners of a polygon, in either direction. A corner
// is x,y if it's sharp, or x,y~r if it's rounded by a quadratic curve that begins r before it and
// ends r after it. Outlines mustn't overlap, or the pixels where they do would come out too dark.
// The build refuses a glyph that's over 101 wide with its margins, or that reaches outside those,
// above 92 or below -22.
//
// A line such as `É = E ´ 18` makes a glyph from two earlier ones. The accent is centered on the
// letter, and raised by the number. One such as `greek-mu = µ` copies an earlier glyph.
//
// There are 100 units to the em, and y runs up from the baseline. Capitals are 70 tall, small
// letters 52 and ascenders 74. Stems are 10 thick, and bars 9.

space 13
no-break-space 13
narrow-no-break-space 7

A 2 | ink 0,0 24,70 36,70 60,0 49.5,0 43.7,17 16.3,17 10.5,0 | hole 19.4,26 40.6,26 30,57
B 6 | ink 0,0 0,70 47,70~19 47,40~9 38,36 50,33~12 50,0~20 | hole 10,61 37,61~9 37,40~10 10,40 | hole 10,31 40,31~10 40,9~10 10,9
C 5 | ink 48,70 0,70~29 0,0~29 48,0 48,9 10,9~18 10,61~18 48,61
D 6 | ink 0,0 0,70 54,70~30 54,0~30 | hole 10,9 10,61 44,61~19 44,9~19
E 6 | ink 0,0 0,70 44,70 44,61 10,61 10,40 40,40 40,31 10,31 10,9 44,9 44,0
F 5 | ink 0,0 0,70 43,70 43,61 10,61 10,38 39,38 39,29 10,29 10,0
G 5 | ink 50,70 0,70~29 0,0~29 54,0 54,38 30,38 30,29 44,29 44,9 10,9~18 10,61~18 50,61
H 7 | ink 0,0 0,70 10,70 10,40 43,40 43,70 53,70 53,0 43,0 43,31 10,31 10,0
I 5 | ink 0,0 0,9 8,9 8,61 0,61 0,70 26,70 26,61 18,61 18,9 26,9 26,0
J 5 | ink 0,0 0,9 22,9~12 22,70 32,70 32,0~23
K 4 | ink 2,0 2,70 12,70 12,40 21,40 42,70 54,70 30,35.5 56,0 44,0 21,31 12,31 12,0
L 3 | ink 3,0 3,70 13,70 13,9 44,9 44,0
M 7 | ink 0,0 0,70 12,70 33,26 54,70 66,70 66,0 56,0 56,51 37,11 29,11 10,51 10,0
N 7 | ink 0,0 0,70 11,70 45,17 45,70 55,70 55,0 44,0 10,53 10,0
O 5 | ink 0,0~29 0,70~29 60,70~29 60,0~29 | hole 10,9~18 10,61~18 50,61~18 50,9~18
P 4 | ink 2,0 2,70 51,70~22 51,26~22 12,26 12,0 | hole 12,35 12,61 41,61~12 41,35~12
Q 5 | ink 0,0~25 0,70~29 60,70~29 60,0~25 35,0 35,-9~6 50,-9 50,-18 25,-18~16 25,0 | hole 10,9~15 10,61~18 50,61~18 50,9~15
R 4 | ink 2,0 2,70 51,70~21 51,32~14 37,29 54,0 42.5,0 26,28 12,28 12,0 | hole 12,37 12,61 41,61~11 41,37~12
S 5 | ink 44,70 0,70~19 0,34~16 38,28~9 38,9~10 2,9 2,0 48,0~20 48,36~16 10,42~9 10,61~9 44,61
T 2 | ink 0,70 52,70 52,61 31,61 31,0 21,0 21,61 0,61
U 6 | ink 0,70 10,70 10,9~16 44,9~16 44,70 54,70 54,0~27 0,0~27
V 2 | ink 0,70 10.5,70 29,12 47.5,70 58,70 35,0 23,0
W 2 | ink 0,70 10.3,70 23,14 37,70 48,70 62,14 74.7,70 85,70 68,0 56,0 42.5,54 29,0 17,0
X 2 | ink 0,0 22,36 1,70 12.5,70 28,44.5 43.5,70 55,70 34,36 56,0 44.5,0 28,27.5 11.5,0
Y 1 | ink 0,70 11.5,70 28,38 44.5,70 56,70 33,27 33,0 23,0 23,27
Z 4 | ink 0,0 0,9 36,61 1,61 1,70 48,70 48,61 12,9 49,9 49,0

a 5 | ink 4,52 42,52~20 42,0 0,0~16 0,31~15 32,31 32,43~10 4,43 | hole 10,22~6 32,22 32,9 10,9~7
b 4 | ink 2,74 12,74 12,52 46,52~23 46,0~23 2,0 | hole 12,43 36,43~13 36,9~13 12,9
c 4 | ink 38,52 0,52~23 0,0~23 38,0 38,9 10,9~13 10,43~13 38,43
d 5 | ink 44,74 34,74 34,52 0,52~23 0,0~23 44,0 | hole 34,43 10,43~13 10,9~13 34,9
e 4 | ink 40,0 0,0~23 0,52~22 44,52~22 44,22 10,22 10,9~12 40,9 | hole 10,30.5 10,43~12 34,43~12 34,30.5
f 2 | ink 8,0 8,43 0,43 0,52 8,52 8,74~18 32,74 32,65 18,65~8 18,52 30,52 30,43 18,43 18,0
g 5 | ink 44,52 0,52~23 0,0~23 34,0 34,-12~10 5,-12 5,-21 44,-21~20 | hole 34,43 10,43~13 10,9~13 34,9
h 6 | ink 0,0 0,74 10,74 10,52 43,52~22 43,0 33,0 33,43~12 10,43 10,0
i 6 | ink 1,0 1,52 11,52 11,0 | ink 0,62~5 0,74~5 12,74~5 12,62~5
j 2 | ink 0,-21 0,-12 9,-12~7 9,52 19,52 19,-21~17 | ink 8,62~5 8,74~5 20,74~5 20,62~5
k 3 | ink 3,0 3,74 13,74 13,31 19,31 34,52 46,52 27.5,26.5 47,0 35,0 19,22 13,22 13,0
l 3 | ink 3,74 13,74 13,9~6 22,9 22,0 3,0~16
m 6 | ink 0,0 0,52 70,52~22 70,0 60,0 60,43~12 40,43 40,0 30,0 30,43 10,43 10,0
n 6 | ink 0,0 0,52 43,52~22 43,0 33,0 33,43~12 10,43 10,0
o 4 | ink 0,0~23 0,52~23 46,52~23 46,0~23 | hole 10,9~13 10,43~13 36,43~13 36,9~13
p 4 | ink 2,-21 12,-21 12,0 46,0~23 46,52~23 2,52 | hole 12,43 36,43~13 36,9~13 12,9
q 5 | ink 44,-21 34,-21 34,0 0,0~23 0,52~23 44,52 | hole 34,43 10,43~13 10,9~13 34,9
r 2 | ink 4,0 4,52~20 32,52 32,43 14,43~10 14,0
s 4 | ink 36,52 0,52~15 0,24~12 30,20~5 30,9~6 1,9 1,0 40,0~15 40,28~12 10,32~5 10,43~6 36,43
t 3 | ink 8,66 18,66 18,52 31,52 31,43 18,43 18,9~8 31,9 31,0 8,0~18 8,43 0,43 0,52 8,52
u 6 | ink 43,52 43,0 0,0~22 0,52 10,52 10,9~12 33,9 33,52
v 2 | ink 0,52 10.5,52 24,11 37.5,52 48,52 30,0 18,0
w 2 | ink 0,52 10,52 20,13 31,52 41,52 52,13 62,52 72,52 57.5,0 46.5,0 36,37 25.5,0 14.5,0
x 2 | ink 0,0 17.3,26.5 0.5,52 12,52 23,35 34,52 45.5,52 28.7,26.5 46,0 34.5,0 23,18 11.5,0
y 2 | ink 0,52 10.5,52 24.3,13 37.5,52 48,52 23,-21~14 5,-21 5,-12 15.5,-12~6 19.3,-1
z 4 | ink 0,0 0,9 28,43 1,43 1,52 40,52 40,43 12,9 41,9 41,0

// The digits are all as wide as each other, so that columns of prices line up.
0 5 | ink 0,0~23 0,70~23 46,70~23 46,0~23 | hole 10,9~13 10,61~13 36,61~13 36,9~13
1 7 | ink 2,0 2,9 18,9 18,58 2,51 2,61 20,70 28,70 28,9 42,9 42,0
2 6 | ink 3,70 43,70~19 43,37~13 10,24~7 10,9 44,9 44,0 0,0 0,30~13 33,43~7 33,61~9 3,61
3 6 | ink 1,70 42,70~19 42,40~9 33,36 44,33~11 44,0~20 0,0 0,9 34,9~10 34,31~10 10,31 10,40 32,40~10 32,61~9 1,61
4 3 | ink 32,0 32,15 0,15 0,24 29,70 42,70 42,24 50,24 50,15 42,15 42,0 | hole 11,24 32,24 32,57.5
5 6 | ink 41,70 2,70 2,34 34,34~12 34,9~12 0,9 0,0 44,0~21 44,43~21 12,43 12,61 41,61
6 5 | ink 40,70 0,70~27 0,0~23 46,0~22 46,43~21 10,43 10,61~16 40,61 | hole 10,34 36,34~12 36,9~12 10,9~13
7 5 | ink 0,70 46,70 46,61 21,0 10,0 35,61 0,61
8 4 | ink 2,70~20 46,70~20 46,40~9 37,36 48,33~11 48,0~21 0,0~21 0,33~11 11,36 2,40~9 | hole 12,61~10 36,61~10 36,40~10 12,40~10 | hole 10,31~11 38,31~11 38,9~11 10,9~11
9 5 | ink 6,0 46,0~27 46,70~23 0,70~22 0,27~21 36,27 36,9~16 6,9 | hole 36,36 10,36~12 10,61~12 36,61~13

. 6 | ink 0,0~5 0,12~5 12,12~5 12,0~5
, 5 | ink 3,12 14,12 7,-13 0,-13
: 6 | ink 0,0~5 0,12~5 12,12~5 12,0~5 | ink 0,38~5 0,50~5 12,50~5 12,38~5
; 5 | ink 3,12 14,12 7,-13 0,-13 | ink 2,38~5 2,50~5 14,50~5 14,38~5
! 7 | ink 0,0~5 0,12~5 12,12~5 12,0~5 | ink 2,22 0.5,70 11.5,70 10,22
? 4 | ink 9,0~5 9,12~5 21,12~5 21,0~5 | ink 0,70 38,70~18 38,40~11 20,32~4 20,21 10,21 10,38~9 28,46~6 28,61~8 0,61
' 6 | ink 1,48 0,74 10,74 9,48
" 6 | ink 1,48 0,74 10,74 9,48 | ink 18,48 17,74 27,74 26,48
` 6 | ink 0,74 12,74 21,59 12,59
( 5 | ink 22,76 0,58~26 0,2~26 22,-16 22,-5 10,6~16 10,54~16 22,65
) 5 | ink 0,76 22,58~26 22,2~26 0,-16 0,-5 12,6~16 12,54~16 0,65
[ 6 | ink 0,-16 0,76 22,76 22,68 9,68 9,-8 22,-8 22,-16
] 6 | ink 22,-16 22,76 0,76 0,68 13,68 13,-8 0,-8 0,-16
{ 4 | ink 28,76 8,76~16 8,34~7 0,34 0,26 8,26~7 8,-16~16 28,-16 28,-8 17,-8~7 17,27~6 11,30 17,33~6 17,68~7 28,68
} 4 | ink 0,76 20,76~16 20,34~7 28,34 28,26 20,26~7 20,-16~16 0,-16 0,-8 11,-8~7 11,27~6 17,30 11,33~6 11,68~7 0,68
/ 2 | ink 0,-6 26,74 35.5,74 9.5,-6
\ 2 | ink 35.5,-6 9.5,74 0,74 26,-6
| 8 | ink 0,-20 0,76 9,76 9,-20
- 5 | ink 0,25 0,34 26,34 26,25
_ 2 | ink 0,-4 0,4 48,4 48,-4
+ 6 | ink 0,28 0,37 17.5,37 17.5,55 26.5,55 26.5,37 44,37 44,28 26.5,28 26.5,10 17.5,10 17.5,28
= 6 | ink 0,18 0,27 44,27 44,18 | ink 0,38 0,47 44,47 44,38
< 7 | ink 42,56 0,37 0,28 42,9 42,19 11,32.5 42,46
> 7 | ink 0,56 42,37 42,28 0,9 0,19 31,32.5 0,46
^ 5 | ink 0,40 16,70 26,70 42,40 32,40 21,61 10,40
~ 6 | ink 0,33 11,44~13 33,31~9 39,38 44,32 33,21~13 11,34~9 5,27
* 4 | ink 13.5,74 20.5,74 20.5,61 32,65 34,58.5 22.5,54.5 30,44.5 24.5,40.5 17,50.5 9.5,40.5 4,44.5 11.5,54.5 0,58.5 2,65 13.5,61
# 4 | ink 11,0 11,18 0,18 0,26 11,26 11,44 0,44 0,52 11,52 11,70 20,70 20,52 34,52 34,70 43,70 43,52 54,52 54,44 43,44 43,26 54,26 54,18 43,18 43,0 34,0 34,18 20,18 20,0 | hole 20,26 20,44 34,44 34,26
$ 5 | ink 42,66 27,66 27,78 19,78 19,66 0,66~18 0,34~14 36,28~7 36,13~8 2,13 2,4 19,4 19,-8 27,-8 27,4 46,4~18 46,36~14 10,42~7 10,57~8 42,57
% 4 | ink 11,0 54,70 63,70 20,0 | ink 0,36~14 0,70~14 29,70~14 29,36~14 | hole 8,43.5~6 8,62.5~6 21,62.5~6 21,43.5~6 | ink 45,0~14 45,34~14 74,34~14 74,0~14 | hole 53,7.5~6 53,26.5~6 66,26.5~6 66,7.5~6
& 4 | ink 40,70 3,70~19 3,40~9 12,36 0,33~12 0,0~20 51,0~20 51,31 60,31 60,40 51,40 51,51 41,51 41,40 13,40~10 13,61~9 40,61 | hole 41,31 10,31~10 10,9~10 41,9~10
@ 5 | ink 56,-14 0,-14~30 0,68~30 72,68~30 72,8 20,8~16 20,47~16 52,47 52,16 63,16 63,60~21 9,60~21 9,-6~21 56,-6 | hole 29,16~7 29,39~7 43,39 43,16

€ 3 | ink 54,70 8,70~25 8,45 0,45 0,38 8,38 8,32 0,32 0,25 8,25 8,0~25 54,0 54,9 18,9~15 18,25 42,25 42,32 18,32 18,38 42,38 42,45 18,45 18,61~15 54,61
£ 4 | ink 0,0 0,9 8,9 8,31 0,31 0,40 8,40 8,70~22 45,70 45,61 18,61~12 18,40 38,40 38,31 18,31 18,9 48,9 48,0
¢ 5 | ink 42,61 30,61 30,72 22,72 22,61 0,61~22 0,9~22 22,9 22,-2 30,-2 30,9 42,9 42,18 10,18~12 10,52~12 42,52
° 4 | ink 0,46~13 0,74~13 28,74~13 28,46~13 | hole 7,53~6 7,67~6 21,67~6 21,53~6
µ 6 | ink 0,-21 0,52 10,52 10,9~12 33,9 33,52 43,52 43,0 10,0 10,-21
× 7 | ink 0,18.5 14,32.5 0,46.5 6,52.5 20,38.5 34,52.5 40,46.5 26,32.5 40,18.5 34,12.5 20,26.5 6,12.5
– 4 | ink 0,25 0,34 46,34 46,25
‘ 5 | ink 7,74 14,74 11,49 0,49
’ 5 | ink 3,74 14,74 7,49 0,49
“ 5 | ink 7,74 14,74 11,49 0,49 | ink 25,74 32,74 29,49 18,49
” 5 | ink 3,74 14,74 7,49 0,49 | ink 21,74 32,74 25,49 18,49
ß 5 | ink 0,0 0,74~21 43,74~19 43,44~9 34,40 48,37~13 48,0~21 20,0 20,9 38,9~11 38,35~11 20,35 20,44 33,44~9 33,65~9 10,65~11 10,0
Œ 5 | ink 0,0~29 0,70~29 88,70 88,61 54,61 54,40 84,40 84,31 54,31 54,9 88,9 88,0 | hole 10,9~18 10,61~18 44,61 44,9
œ 4 | ink 0,0~23 0,52~23 35,52~9 41,44 47,52~9 80,52~22 80,22 46,22 46,9~12 76,9 76,0 47,0~9 41,8 35,0~9 | hole 10,9~13 10,43~13 36,43~13 36,9~13 | hole 46,30.5 46,43~12 70,43~12 70,30.5

no-break-hyphen = -
greek-mu = µ

// The parts of accented letters.
ı 9 | ink 0,0 0,52 10,52 10,0
´ 6 | ink 21,74 9,74 0,59 9,59
ˆ 4 | ink 0,59 8,73 18,73 26,59 18,59 13,67 8,59
¨ 4 | ink 0,61~4 0,71~4 10,71~4 10,61~4 | ink 16,61~4 16,71~4 26,71~4 26,61~4
˜ 4 | ink 0,66 9,75~10 25,66~6 30,71 34,66 25,57~10 9,66~6 4,61
˚ 4 | ink 0,56~8 0,74~8 18,74~8 18,56~8 | hole 5,61~3.5 5,69~3.5 13,69~3.5 13,61~3.5
¸ 4 | ink 12,0 20,0 20,-18~11 0,-18 0,-11 12,-11~4

à = a ` 0
á = a ´ 0
â = a ˆ 0
ã = a ˜ 0
ä = a ¨ 0
å = a ˚ 0
ç = c ¸ 0
è = e ` 0
é = e ´ 0
ê = e ˆ 0
ë = e ¨ 0
ì = ı ` 0
í = ı ´ 0
î = ı ˆ 0
ï = ı ¨ 0
ñ = n ˜ 0
ò = o ` 0
ó = o ´ 0
ô = o ˆ 0
õ = o ˜ 0
ö = o ¨ 0
ù = u ` 0
ú = u ´ 0
û = u ˆ 0
ü = u ¨ 0
À = A ` 18
Á = A ´ 18
Â = A ˆ 18
Ã = A ˜ 17
Ä = A ¨ 18
Å = A ˚ 18
Ç = C ¸ 0
È = E ` 18
É = E ´ 18
Ê = E ˆ 18
Ë = E ¨ 18
Ì = I ` 18
Í = I ´ 18
Î = I ˆ 18
Ï = I ¨ 18
Ñ = N ˜ 17
Ò = O ` 18
Ó = O ´ 18
Ô = O ˆ 18
Õ = O ˜ 17
Ö = O ¨ 18
Ù = U ` 18
Ú = U ´ 18
Û = U ˆ 18
Ü = U ¨ 18
