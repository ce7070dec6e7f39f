set,performer,x,y,rank
1,T1,-6,20,front
1,T2,-2,20,front
1,T3,2,20,front
1,T4,6,20,front
2,T2,12.12,30,front
2,T3,14.14,30,front
2,T4,16.16,30,front
3,T1,-24,10,file
3,T2,-24,12,file
3,T3,-24,14,file
3,T4,-10,16,file
1,DM,0,-4,
2,DM,0,-4,
3,DM,0,-4,
