station,time,latitude,longitude,pressure,temperature,salinity
P15-41,2024-03-08T18:00Z,-30,179.9,1000,5.000,34.400
P15-41,2024-03-08T18:00Z,-30,179.9,1100,4.800,34.420
P15-41,2024-03-08T18:00Z,-30,179.9,1200,4.600,34.440
P15-41,2024-03-08T18:00Z,-30,179.9,1300,4.400,34.460
P15-41,2024-03-08T18:00Z,-30,179.9,1400,4.200,34.480
