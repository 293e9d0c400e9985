Modeled 11 customers over 24 hours, from 230.00 V at the plant to a minimum of 216.20 V.

Approved 4 of 6 applicants.
Each "at worst" leaves out later connections, which may lower it as far as the minimum.
  1. Nwosu home: phase A. At worst, Nwosu home has 220.83 V at 19:00.
  2. Cassava mill: refused.
       On A, Musa home would have 216.03 V at 11:00.
       On B, Eze home would have 215.53 V at 11:00.
       On C, Danjuma home would have 215.53 V at 11:00.
  3. Freezer shop: phase B. At worst, Eze home has 219.19 V at 19:00.
  4. Abubakar compound: phase C. At worst, Abubakar compound has 225.16 V at 20:00.
  5. Ojo compound: refused.
       On A, Ojo compound would have 212.48 V at 20:00.
       On B, Ojo compound would have 210.90 V at 19:00.
       On C, Ojo compound would have 213.42 V at 20:00.
  6. Garba home: phase C. At worst, Danjuma home has 220.95 V at 19:00.

Best upgrade: restring Church to Riverside (240 m) with ABC 50 in place of ABC 16, for 1,296,000 naira.
It would admit 2 more.
Each "at worst" leaves out later connections, which may lower it as far as the minimum.
  2. Cassava mill: phase A. At worst, Musa home has 216.37 V at 11:00.
  5. Ojo compound: phase C. At worst, Ojo compound has 216.40 V at 19:00.
