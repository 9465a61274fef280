// Pantry Sans
//
// Each line is a character, the margin on each side of it, and its outlines, with | between them.
// An outline is `ink` or `hole`, and then the corners of a polygon, in either direction. A corner
// is x,y if it's sharp, or x,y~r if it's rounded by a quadratic curve that begins r before it and
// ends r after it. Outlines mustn't overlap, or the pixels where they do would come out too dark.
//
// There are 100 units to the em, and y runs up from the baseline. Capitals are 70 tall, small
// letters 52 and ascenders 74. Stems are 10 thick, and bars 9.

space 13

A 2 | ink 0,0 24,70 36,70 60,0 49.5,0 43.7,17 16.3,17 10.5,0 | hole 19.4,26 40.6,26 30,57
B 6 | ink 0,0 0,70 47,70~19 47,40~9 38,36 50,33~12 50,0~20 | hole 10,61 37,61~9 37,40~10 10,40 | hole 10,31 40,31~10 40,9~10 10,9
C 5 | ink 48,70 0,70~29 0,0~29 48,0 48,9 10,9~18 10,61~18 48,61
D 6 | ink 0,0 0,70 54,70~30 54,0~30 | hole 10,9 10,61 44,61~19 44,9~19
E 6 | ink 0,0 0,70 44,70 44,61 10,61 10,40 40,40 40,31 10,31 10,9 44,9 44,0
F 5 | ink 0,0 0,70 43,70 43,61 10,61 10,38 39,38 39,29 10,29 10,0
G 5 | ink 50,70 0,70~29 0,0~29 54,0 54,38 30,38 30,29 44,29 44,9 10,9~18 10,61~18 50,61
H 7 | ink 0,0 0,70 10,70 10,40 43,40 43,70 53,70 53,0 43,0 43,31 10,31 10,0
I 5 | ink 0,0 0,9 8,9 8,61 0,61 0,70 26,70 26,61 18,61 18,9 26,9 26,0
J 5 | ink 0,0 0,9 22,9~12 22,70 32,70 32,0~23
K 4 | ink 2,0 2,70 12,70 12,40 21,40 42,70 54,70 30,35.5 56,0 44,0 21,31 12,31 12,0
L 3 | ink 3,0 3,70 13,70 13,9 44,9 44,0
M 7 | ink 0,0 0,70 12,70 33,26 54,70 66,70 66,0 56,0 56,51 37,11 29,11 10,51 10,0
N 7 | ink 0,0 0,70 11,70 45,17 45,70 55,70 55,0 44,0 10,53 10,0
O 5 | ink 0,0~29 0,70~29 60,70~29 60,0~29 | hole 10,9~18 10,61~18 50,61~18 50,9~18
P 4 | ink 2,0 2,70 51,70~22 51,26~22 12,26 12,0 | hole 12,35 12,61 41,61~12 41,35~12
Q 5 | ink 0,0~25 0,70~29 60,70~29 60,0~25 35,0 35,-9~6 50,-9 50,-18 25,-18~16 25,0 | hole 10,9~15 10,61~18 50,61~18 50,9~15
R 4 | ink 2,0 2,70 51,70~21 51,32~14 37,29 54,0 42.5,0 26,28 12,28 12,0 | hole 12,37 12,61 41,61~11 41,37~12
S 5 | ink 44,70 0,70~19 0,34~16 38,28~9 38,9~10 2,9 2,0 48,0~20 48,36~16 10,42~9 10,61~9 44,61
T 2 | ink 0,70 52,70 52,61 31,61 31,0 21,0 21,61 0,61
U 6 | ink 0,70 10,70 10,9~16 44,9~16 44,70 54,70 54,0~27 0,0~27
V 2 | ink 0,70 10.5,70 29,12 47.5,70 58,70 35,0 23,0
W 2 | ink 0,70 10.3,70 23,14 37,70 48,70 62,14 74.7,70 85,70 68,0 56,0 42.5,54 29,0 17,0
X 2 | ink 0,0 22,36 1,70 12.5,70 28,44.5 43.5,70 55,70 34,36 56,0 44.5,0 28,27.5 11.5,0
Y 1 | ink 0,70 11.5,70 28,38 44.5,70 56,70 33,27 33,0 23,0 23,27
Z 4 | ink 0,0 0,9 36,61 1,61 1,70 48,70 48,61 12,9 49,9 49,0
