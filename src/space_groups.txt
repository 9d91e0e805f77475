# The 230 space groups: number, point group, count of Wyckoff positions, centering, generators.
  1 1      1 P
  2 -1     9 P -x,-y,-z
  3 2      5 P -x,y,-z
  4 2      1 P -x,y+1/2,-z
  5 2      3 C -x,y,-z
  6 m      3 P x,-y,z
  7 m      1 P x,-y,z+1/2
  8 m      2 C x,-y,z
  9 m      1 C x,-y,z+1/2
 10 2/m   15 P -x,y,-z -x,-y,-z
 11 2/m    6 P -x,y+1/2,-z -x,-y,-z
 12 2/m   10 C -x,y,-z -x,-y,-z
 13 2/m    7 P -x,y,-z+1/2 -x,-y,-z
 14 2/m    5 P -x,y+1/2,-z+1/2 -x,-y,-z
 15 2/m    6 C -x,y,-z+1/2 -x,-y,-z
 16 222   21 P -x,-y,z x,-y,-z
 17 222    5 P -x,-y,z+1/2 x,-y,-z
 18 222    3 P -x,-y,z x+1/2,-y+1/2,-z
 19 222    1 P -x+1/2,-y,z+1/2 x+1/2,-y+1/2,-z
 20 222    3 C -x,-y,z+1/2 x,-y,-z
 21 222   12 C -x,-y,z x,-y,-z
 22 222   11 F -x,-y,z x,-y,-z
 23 222   11 I -x,-y,z x,-y,-z
 24 222    4 I -x,-y+1/2,z x,-y,-z+1/2
 25 mm2    9 P -x,-y,z -x,y,z
 26 mm2    3 P -x,-y,z+1/2 -x,y,z
 27 mm2    5 P -x,-y,z -x,y,z+1/2
 28 mm2    4 P -x,-y,z -x+1/2,y,z
 29 mm2    1 P -x,-y,z+1/2 -x+1/2,y,z+1/2
 30 mm2    3 P -x,-y,z -x,y+1/2,z+1/2
 31 mm2    2 P -x+1/2,-y,z+1/2 -x,y,z
 32 mm2    3 P -x,-y,z -x+1/2,y+1/2,z
 33 mm2    1 P -x,-y,z+1/2 -x+1/2,y+1/2,z+1/2
 34 mm2    3 P -x,-y,z -x+1/2,y+1/2,z+1/2
 35 mm2    6 C -x,-y,z -x,y,z
 36 mm2    2 C -x,-y,z+1/2 -x,y,z
 37 mm2    4 C -x,-y,z -x,y,z+1/2
 38 mm2    6 A -x,-y,z -x,y,z
 39 mm2    4 A -x,-y,z -x,y,z+1/2
 40 mm2    3 A -x,-y,z -x+1/2,y,z
 41 mm2    2 A -x,-y,z -x+1/2,y,z+1/2
 42 mm2    5 F -x,-y,z -x,y,z
 43 mm2    2 F -x,-y,z -x+1/4,y+1/4,z+1/4
 44 mm2    5 I -x,-y,z -x,y,z
 45 mm2    3 I -x,-y,z -x,y,z+1/2
 46 mm2    3 I -x,-y,z -x+1/2,y,z
 47 mmm   27 P -x,-y,z x,-y,-z -x,-y,-z
 48 mmm   13 P -x+1/2,-y+1/2,z x,-y+1/2,-z+1/2 -x,-y,-z
 49 mmm   18 P -x,-y,z x,-y,-z+1/2 -x,-y,-z
 50 mmm   13 P -x+1/2,-y+1/2,z x,-y+1/2,-z -x,-y,-z
 51 mmm   12 P -x+1/2,-y,z x+1/2,-y,-z -x,-y,-z
 52 mmm    5 P -x+1/2,-y,z x,-y+1/2,-z+1/2 -x,-y,-z
 53 mmm    9 P -x+1/2,-y,z+1/2 x,-y,-z -x,-y,-z
 54 mmm    6 P -x+1/2,-y,z x+1/2,-y,-z+1/2 -x,-y,-z
 55 mmm    9 P -x,-y,z x+1/2,-y+1/2,-z -x,-y,-z
 56 mmm    5 P -x+1/2,-y+1/2,z x+1/2,-y,-z+1/2 -x,-y,-z
 57 mmm    5 P -x,-y,z+1/2 x,-y+1/2,-z -x,-y,-z
 58 mmm    8 P -x,-y,z x+1/2,-y+1/2,-z+1/2 -x,-y,-z
 59 mmm    7 P -x+1/2,-y+1/2,z x+1/2,-y,-z -x,-y,-z
 60 mmm    4 P -x+1/2,-y+1/2,z+1/2 x+1/2,-y+1/2,-z -x,-y,-z
 61 mmm    3 P -x+1/2,-y,z+1/2 x+1/2,-y+1/2,-z -x,-y,-z
 62 mmm    4 P -x+1/2,-y,z+1/2 x+1/2,-y+1/2,-z+1/2 -x,-y,-z
 63 mmm    8 C -x,-y,z+1/2 x,-y,-z -x,-y,-z
 64 mmm    7 C -x,-y+1/2,z+1/2 x,-y,-z -x,-y,-z
 65 mmm   18 C -x,-y,z x,-y,-z -x,-y,-z
 66 mmm   13 C -x,-y,z x,-y,-z+1/2 -x,-y,-z
 67 mmm   15 C -x,-y+1/2,z x,-y,-z -x,-y,-z
 68 mmm    9 C -x,-y+1/2,z x,-y+1/2,-z+1/2 -x,-y,-z
 69 mmm   16 F -x,-y,z x,-y,-z -x,-y,-z
 70 mmm    8 F -x+1/4,-y+1/4,z x,-y+1/4,-z+1/4 -x,-y,-z
 71 mmm   15 I -x,-y,z x,-y,-z -x,-y,-z
 72 mmm   11 I -x,-y,z x,-y,-z+1/2 -x,-y,-z
 73 mmm    6 I -x,-y+1/2,z x,-y,-z+1/2 -x,-y,-z
 74 mmm   10 I -x,-y+1/2,z x,-y,-z -x,-y,-z
 75 4      4 P -y,x,z
 76 4      1 P -y,x,z+1/4
 77 4      4 P -y,x,z+1/2
 78 4      1 P -y,x,z+3/4
 79 4      3 I -y,x,z
 80 4      2 I -y,x+1/2,z+1/4
 81 -4     8 P y,-x,-z
 82 -4     7 I y,-x,-z
 83 4/m   12 P -y,x,z -x,-y,-z
 84 4/m   11 P -y,x,z+1/2 -x,-y,-z
 85 4/m    7 P -y+1/2,x,z -x,-y,-z
 86 4/m    7 P -y,x+1/2,z+1/2 -x,-y,-z
 87 4/m    9 I -y,x,z -x,-y,-z
 88 4/m    6 I -y+3/4,x+1/4,z+1/4 -x,-y,-z
 89 422   16 P -y,x,z x,-y,-z
 90 422    7 P -y+1/2,x+1/2,z x+1/2,-y+1/2,-z
 91 422    4 P -y,x,z+1/4 x,-y,-z+1/2
 92 422    2 P -y+1/2,x+1/2,z+1/4 x+1/2,-y+1/2,-z+3/4
 93 422   16 P -y,x,z+1/2 x,-y,-z
 94 422    7 P -y+1/2,x+1/2,z+1/2 x+1/2,-y+1/2,-z+1/2
 95 422    4 P -y,x,z+3/4 x,-y,-z+1/2
 96 422    2 P -y+1/2,x+1/2,z+3/4 x+1/2,-y+1/2,-z+1/4
 97 422   11 I -y,x,z x,-y,-z
 98 422    7 I -y,x+1/2,z+1/4 x,-y+1/2,-z+1/4
 99 4mm    7 P -y,x,z -x,y,z
100 4mm    4 P -y,x,z -x+1/2,y+1/2,z
101 4mm    5 P -y,x,z+1/2 -x,y,z+1/2
102 4mm    4 P -y+1/2,x+1/2,z+1/2 -x+1/2,y+1/2,z+1/2
103 4mm    4 P -y,x,z -x,y,z+1/2
104 4mm    3 P -y,x,z -x+1/2,y+1/2,z+1/2
105 4mm    6 P -y,x,z+1/2 -x,y,z
106 4mm    3 P -y,x,z+1/2 -x+1/2,y+1/2,z
107 4mm    5 I -y,x,z -x,y,z
108 4mm    4 I -y,x,z -x,y,z+1/2
109 4mm    3 I -y,x+1/2,z+1/4 -x,y,z
110 4mm    2 I -y,x+1/2,z+1/4 -x,y,z+1/2
111 -42m  15 P y,-x,-z x,-y,-z
112 -42m  14 P y,-x,-z x,-y,-z+1/2
113 -42m   6 P y,-x,-z x+1/2,-y+1/2,-z
114 -42m   5 P y,-x,-z x+1/2,-y+1/2,-z+1/2
115 -42m  12 P y,-x,-z -x,y,z
116 -42m  10 P y,-x,-z -x,y,z+1/2
117 -42m   9 P y,-x,-z -x+1/2,y+1/2,z
118 -42m   9 P y,-x,-z -x+1/2,y+1/2,z+1/2
119 -42m  10 I y,-x,-z -x,y,z
120 -42m   9 I y,-x,-z -x,y,z+1/2
121 -42m  10 I y,-x,-z x,-y,-z
122 -42m   5 I y,-x,-z x,-y+1/2,-z+1/4
123 4/mmm 21 P -y,x,z x,-y,-z -x,-y,-z
124 4/mmm 14 P -y,x,z x,-y,-z+1/2 -x,-y,-z
125 4/mmm 14 P -y+1/2,x,z x,-y+1/2,-z -x,-y,-z
126 4/mmm 11 P -y+1/2,x,z x,-y+1/2,-z+1/2 -x,-y,-z
127 4/mmm 12 P -y,x,z x+1/2,-y+1/2,-z -x,-y,-z
128 4/mmm  9 P -y,x,z x+1/2,-y+1/2,-z+1/2 -x,-y,-z
129 4/mmm 11 P -y+1/2,x,z x+1/2,-y,-z -x,-y,-z
130 4/mmm  7 P -y+1/2,x,z x+1/2,-y,-z+1/2 -x,-y,-z
131 4/mmm 18 P -y,x,z+1/2 x,-y,-z -x,-y,-z
132 4/mmm 16 P -y,x,z+1/2 x,-y,-z+1/2 -x,-y,-z
133 4/mmm 11 P -y+1/2,x,z+1/2 x,-y+1/2,-z -x,-y,-z
134 4/mmm 14 P -y+1/2,x,z+1/2 x,-y+1/2,-z+1/2 -x,-y,-z
135 4/mmm  9 P -y,x,z+1/2 x+1/2,-y+1/2,-z -x,-y,-z
136 4/mmm 11 P -y+1/2,x+1/2,z+1/2 x+1/2,-y+1/2,-z+1/2 -x,-y,-z
137 4/mmm  8 P -y+1/2,x,z+1/2 x+1/2,-y,-z -x,-y,-z
138 4/mmm 10 P -y+1/2,x,z+1/2 x+1/2,-y,-z+1/2 -x,-y,-z
139 4/mmm 15 I -y,x,z x,-y,-z -x,-y,-z
140 4/mmm 13 I -y,x,z x,-y,-z+1/2 -x,-y,-z
141 4/mmm  9 I -y+1/4,x+3/4,z+1/4 x,-y,-z -x,-y,-z
142 4/mmm  7 I -y+1/4,x+3/4,z+1/4 x,-y,-z+1/2 -x,-y,-z
143 3      4 P -y,x-y,z
144 3      1 P -y,x-y,z+1/3
145 3      1 P -y,x-y,z+2/3
146 3      2 R -y,x-y,z
147 -3     7 P -y,x-y,z -x,-y,-z
148 -3     6 R -y,x-y,z -x,-y,-z
149 32    12 P -y,x-y,z -y,-x,-z
150 32     7 P -y,x-y,z y,x,-z
151 32     3 P -y,x-y,z+1/3 -y,-x,-z+1/2
152 32     3 P -y,x-y,z+1/3 y,x,-z
153 32     3 P -y,x-y,z+2/3 -y,-x,-z+1/2
154 32     3 P -y,x-y,z+2/3 y,x,-z
155 32     6 R -y,x-y,z y,x,-z
156 3m     5 P -y,x-y,z -y,-x,z
157 3m     4 P -y,x-y,z y,x,z
158 3m     4 P -y,x-y,z -y,-x,z+1/2
159 3m     3 P -y,x-y,z y,x,z+1/2
160 3m     3 R -y,x-y,z -y,-x,z
161 3m     2 R -y,x-y,z -y,-x,z+1/2
162 -3m   12 P -y,x-y,z -y,-x,-z -x,-y,-z
163 -3m    9 P -y,x-y,z -y,-x,-z+1/2 -x,-y,-z
164 -3m   10 P -y,x-y,z y,x,-z -x,-y,-z
165 -3m    7 P -y,x-y,z y,x,-z+1/2 -x,-y,-z
166 -3m    9 R -y,x-y,z y,x,-z -x,-y,-z
167 -3m    6 R -y,x-y,z y,x,-z+1/2 -x,-y,-z
168 6      4 P x-y,x,z
169 6      1 P x-y,x,z+1/6
170 6      1 P x-y,x,z+5/6
171 6      3 P x-y,x,z+1/3
172 6      3 P x-y,x,z+2/3
173 6      3 P x-y,x,z+1/2
174 -6    12 P -x+y,-x,-z
175 6/m   12 P x-y,x,z -x,-y,-z
176 6/m    9 P x-y,x,z+1/2 -x,-y,-z
177 622   14 P x-y,x,z -y,-x,-z
178 622    3 P x-y,x,z+1/6 -y,-x,-z
179 622    3 P x-y,x,z+5/6 -y,-x,-z
180 622   11 P x-y,x,z+1/3 -y,-x,-z+1/2
181 622   11 P x-y,x,z+2/3 -y,-x,-z+1/2
182 622    9 P x-y,x,z+1/2 -y,-x,-z+1/2
183 6mm    6 P x-y,x,z y,x,z
184 6mm    4 P x-y,x,z y,x,z+1/2
185 6mm    4 P x-y,x,z+1/2 y,x,z
186 6mm    4 P x-y,x,z+1/2 y,x,z+1/2
187 -6m2  15 P -x+y,-x,-z -y,-x,-z
188 -6m2  12 P -x+y,-x,-z+1/2 -y,-x,-z
189 -6m2  12 P -x+y,-x,-z y,x,z
190 -6m2   9 P -x+y,-x,-z+1/2 y,x,z+1/2
191 6/mmm 18 P x-y,x,z -y,-x,-z -x,-y,-z
192 6/mmm 13 P x-y,x,z -y,-x,-z+1/2 -x,-y,-z
193 6/mmm 12 P x-y,x,z+1/2 -y,-x,-z -x,-y,-z
194 6/mmm 12 P x-y,x,z+1/2 -y,-x,-z+1/2 -x,-y,-z
195 23    10 P -x,-y,z x,-y,-z z,x,y
196 23     8 F -x,-y,z x,-y,-z z,x,y
197 23     6 I -x,-y,z x,-y,-z z,x,y
198 23     2 P -x+1/2,-y,z+1/2 x+1/2,-y+1/2,-z z,x,y
199 23     3 I -x,-y+1/2,z x,-y,-z+1/2 z,x,y
200 m-3   12 P -x,-y,z x,-y,-z z,x,y -x,-y,-z
201 m-3    8 P -x+1/2,-y+1/2,z x,-y+1/2,-z+1/2 z,x,y -x,-y,-z
202 m-3    9 F -x,-y,z x,-y,-z z,x,y -x,-y,-z
203 m-3    7 F -x+1/4,-y+1/4,z x,-y+1/4,-z+1/4 z,x,y -x,-y,-z
204 m-3    8 I -x,-y,z x,-y,-z z,x,y -x,-y,-z
205 m-3    4 P -x+1/2,-y,z+1/2 x+1/2,-y+1/2,-z z,x,y -x,-y,-z
206 m-3    5 I -x,-y+1/2,z x,-y,-z+1/2 z,x,y -x,-y,-z
207 432   11 P -y,x,z x,-y,-z z,x,y
208 432   13 P -y+1/2,x+1/2,z+1/2 x,-y,-z z,x,y
209 432   10 F -y,x,z x,-y,-z z,x,y
210 432    8 F -y+1/4,x+1/4,z+1/4 x,-y,-z z,x,y
211 432   10 I -y,x,z x,-y,-z z,x,y
212 432    5 P -y+3/4,x+1/4,z+3/4 x+1/2,-y+1/2,-z z,x,y
213 432    5 P -y+1/4,x+3/4,z+1/4 x+1/2,-y+1/2,-z z,x,y
214 432    9 I -y+1/4,x+3/4,z+1/4 x,-y,-z+1/2 z,x,y
215 -43m  10 P y,-x,-z x,-y,-z z,x,y
216 -43m   9 F y,-x,-z x,-y,-z z,x,y
217 -43m   8 I y,-x,-z x,-y,-z z,x,y
218 -43m   9 P y+1/2,-x+1/2,-z+1/2 x,-y,-z z,x,y
219 -43m   8 F y,-x,-z+1/2 x,-y,-z z,x,y
220 -43m   5 I y+1/4,-x+3/4,-z+1/4 x,-y,-z+1/2 z,x,y
221 m-3m  14 P -y,x,z x,-y,-z z,x,y -x,-y,-z
222 m-3m   9 P -y+1/2,x,z x,-y+1/2,-z+1/2 z,x,y -x,-y,-z
223 m-3m  12 P -y+1/2,x+1/2,z+1/2 x,-y,-z z,x,y -x,-y,-z
224 m-3m  12 P -y,x+1/2,z+1/2 x,-y+1/2,-z+1/2 z,x,y -x,-y,-z
225 m-3m  12 F -y,x,z x,-y,-z z,x,y -x,-y,-z
226 m-3m  10 F -y,x,z+1/2 x,-y,-z z,x,y -x,-y,-z
227 m-3m   9 F -y,x+1/4,z+1/4 x,-y+1/4,-z+1/4 z,x,y -x,-y,-z
228 m-3m   8 F -y,x+1/4,z+3/4 x,-y+1/4,-z+1/4 z,x,y -x,-y,-z
229 m-3m  12 I -y,x,z x,-y,-z z,x,y -x,-y,-z
230 m-3m   8 I -y+1/4,x+3/4,z+1/4 x,-y,-z+1/2 z,x,y -x,-y,-z
