2,000,000 training steps, seed 1
    slots     memory  pairs/slot  colliding  finished  upright
1,048,576    4.0 MiB         0.0         1%       99%   59.9 s  ████████████████████
  524,288    2.0 MiB         0.0         2%       98%   59.7 s  ████████████████████
  262,144    1.0 MiB         0.1         5%       98%   59.6 s  ████████████████████
  131,072  512.0 KiB         0.2        13%       99%   59.7 s  ████████████████████
   65,536  256.0 KiB         0.3        23%       95%   58.2 s  ███████████████████▌
   32,768  128.0 KiB         0.6        43%       99%   59.9 s  ████████████████████
   16,384   64.0 KiB         1.3        70%       97%   59.3 s  ███████████████████▉
    8,192   32.0 KiB         2.4        90%       97%   59.5 s  ███████████████████▉
    4,096   16.0 KiB         5.3        99%       75%   54.1 s  ██████████████████▏
    2,048    8.0 KiB        10.2       100%       33%   38.1 s  ████████████▊
    1,024    4.0 KiB        20.0       100%        2%   18.9 s  ██████▍
      512    2.0 KiB        36.3       100%        0%    7.4 s  ██▌
      256    1.0 KiB        69.9       100%        0%    4.1 s  █▍
      128      512 B       134.8       100%        0%    2.5 s  ▉
       64      256 B       270.7       100%        0%    2.5 s  ▉
       32      128 B       538.0       100%        0%    1.7 s  ▋
       16       64 B      1084.7       100%        0%    1.6 s  ▋
        8       32 B      2257.3       100%        0%    1.6 s  ▋
        4       16 B      4445.5       100%        0%    1.9 s  ▊
        2        8 B      6530.5       100%        0%    1.7 s  ▋
        1        4 B      2801.0       100%        0%    1.3 s  ▌
A pair is a tile and an action that the rider tried. It collides if it shares
its slot. Upright is the mean of 100 test rides, which finish at 60 s.
300,001 training steps, seed 18446744073709551615
 slots     memory  pairs/slot  colliding  finished  upright
99,999  390.6 KiB         0.2        14%       63%   48.4 s  ████████████████▎
49,999  195.3 KiB         0.3        25%       56%   47.0 s  ███████████████▊
24,999   97.7 KiB         0.8        50%       32%   38.7 s  █████████████
12,499   48.8 KiB         1.4        74%       50%   43.9 s  ██████████████▋
 6,249   24.4 KiB         2.9        95%       20%   34.4 s  ███████████▌
 3,124   12.2 KiB         5.4        99%        2%   20.6 s  ██████▉
 1,562    6.1 KiB        10.5       100%        2%   19.1 s  ██████▍
   781    3.1 KiB        22.8       100%        0%    7.7 s  ██▋
   390    1.5 KiB        36.3       100%        0%    5.3 s  █▉
   195      780 B        52.3       100%        0%    1.8 s  ▋
    97      388 B       103.4       100%        0%    3.1 s  █▏
    48      192 B       249.5       100%        0%    1.5 s  ▌
    24       96 B       576.9       100%        0%    2.1 s  ▊
    12       48 B      1208.2       100%        0%    2.1 s  ▊
     6       24 B      2108.7       100%        0%    1.9 s  ▋
     3       12 B      4097.7       100%        0%    2.2 s  ▊
     1        4 B      2015.0       100%        0%    1.3 s  ▌
A pair is a tile and an action that the rider tried. It collides if it shares
its slot. Upright is the mean of 100 test rides, which finish at 60 s.
