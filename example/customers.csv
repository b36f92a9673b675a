id,email,zip,city
1,ann@example.org,75001,Paris
2,bo@example.org,69001,Lyon
3,cy@example.org,75001,Paris
4,di@example.org,75002,Paris
5,ed@example.org,69001,Lyon
6,flo@example.org,75001,Pariss
7,gus@example.org,75002,Paris
8,hal@example.org,69001,Lyon
