Easy 1; par 3; door 170; hooks 230,460 390,420 530,400 *860,440; desks hana,260,100 ms_owl,370,165 *cleo,490,230 ben,570,100 finn,760,100
Easy 2; par 3; door 730; hooks *200,450 340,460 490,430 800,410; desks *cleo,310,100 gus,480,100 hana,540,230 ms_owl,670,165 finn,780,100
Easy 3; par 3; door 490; hooks 140,440 240,430 *350,420 610,400; desks *gus,250,100 finn,360,165 dev,490,230 ms_owl,600,165 cleo,750,100
Easy 4; par 3; door 570; hooks *190,400 420,390 580,420 860,440; desks *elif,270,100 cleo,390,100 ben,480,230 ms_owl,580,165 hana,720,100
Easy 5; par 3; door 230; hooks 280,460 440,450 560,410 *800,430; desks gus,240,100 ms_owl,380,165 ben,500,230 *finn,580,100 dev,740,100
Easy 6; par 3; door 20; hooks 210,470 *430,420 570,400 700,440; desks cleo,290,165 dev,430,230 finn,520,100 *gus,530,230 ms_owl,800,100
Easy 7; par 3; door 160; hooks 190,470 470,400 660,430 *860,410; desks elif,300,100 ms_owl,390,165 gus,520,230 *finn,590,100 cleo,740,100
Easy 8; par 3; door 410; hooks 150,460 330,420 540,410 *740,450; desks cleo,280,100 ben,410,230 finn,500,165 *hana,600,100 ms_owl,780,100
Easy 9; par 3; door 650; hooks 310,470 500,390 *610,430 730,450; desks hana,280,100 *ada,430,165 elif,530,230 ms_owl,580,100 dev,800,100
Easy 10; par 3; door 600; hooks 160,450 400,390 *500,420 650,460; desks *gus,210,100 elif,370,230 ben,510,165 ms_owl,650,165 hana,760,100
Easy 11; par 3; door 390; hooks 350,450 *470,460 650,430 760,390; desks *dev,260,100 hana,390,165 gus,530,165 finn,610,100 ms_owl,630,230
Easy 12; par 3; door 640; hooks 180,410 280,420 430,430 *570,450; desks elif,170,100 dev,350,165 hana,500,230 ms_owl,560,100 *ben,750,100
Easy 13; par 3; door 560; hooks *200,390 360,430 550,420 760,470; desks ada,320,100 ms_owl,420,100 elif,480,230 hana,590,165 *gus,720,100
Easy 14; par 3; door 740; hooks 420,400 570,410 710,430 *810,450; desks ms_owl,230,100 *dev,500,230 ada,600,100 elif,630,230 hana,730,165
Easy 15; par 3; door 100; hooks 400,440 *540,430 660,460 830,450; desks ms_owl,350,100 *elif,470,230 finn,490,100 ada,580,165 gus,830,100
Easy 16; par 3; door 210; hooks *370,440 480,450 720,410 830,400; desks elif,370,165 ms_owl,510,165 dev,590,230 *gus,660,100 finn,800,100
Easy 17; par 3; door 140; hooks *300,410 410,450 550,460 730,440; desks ms_owl,340,100 *cleo,440,230 dev,450,100 finn,590,165 ada,750,100
Easy 18; par 3; door 490; hooks 380,410 *490,450 590,460 820,470; desks cleo,240,100 finn,370,165 ms_owl,460,100 hana,600,230 *gus,720,165
Easy 19; par 3; door 880; hooks 190,430 320,440 480,450 *640,410; desks hana,310,100 elif,520,100 *cleo,530,230 ms_owl,630,165 ben,740,100
Easy 20; par 3; door 200; hooks *160,400 270,460 420,430 590,440; desks cleo,360,230 gus,400,100 *ben,480,230 ada,560,165 ms_owl,700,100
Easy 21; par 3; door 510; hooks 140,440 *260,420 410,390 580,410; desks cleo,210,100 ms_owl,310,165 finn,490,230 gus,570,165 *elif,690,100
Easy 22; par 3; door 250; hooks 230,420 360,470 600,400 *860,440; desks dev,280,100 finn,410,165 ms_owl,520,230 *hana,590,100 cleo,700,100
Easy 23; par 3; door 290; hooks *210,450 330,410 570,470 720,400; desks finn,220,100 ms_owl,420,165 ben,510,230 *ada,590,100 gus,790,100
Easy 24; par 3; door 490; hooks *250,440 440,400 620,460 740,430; desks ada,330,100 hana,450,230 ms_owl,560,230 finn,650,165 *dev,730,100
Easy 25; par 3; door 270; hooks 320,430 520,390 *650,410 780,460; desks *gus,250,100 ben,380,165 ms_owl,580,230 finn,630,100 dev,740,100
Easy 26; par 3; door 510; hooks *140,400 310,460 430,440 530,450; desks ms_owl,210,100 *cleo,380,230 finn,480,165 gus,580,100 elif,730,100
Easy 27; par 3; door 470; hooks 140,420 350,400 630,390 *740,410; desks *finn,250,100 ada,380,165 gus,460,230 dev,540,165 ms_owl,720,100
Easy 28; par 3; door 440; hooks *140,390 320,410 440,460 550,440; desks *dev,300,100 ms_owl,330,230 ada,410,165 ben,520,100 gus,720,100
Easy 29; par 3; door 800; hooks 160,400 320,390 500,410 *630,440; desks hana,190,100 dev,360,100 ms_owl,420,230 gus,530,165 *cleo,610,100
Easy 30; par 3; door 500; hooks 140,420 380,430 590,410 *810,440; desks *gus,270,100 ada,350,165 cleo,440,100 ms_owl,480,230 ben,580,165
Easy 31; par 3; door 210; hooks 300,440 510,470 620,420 *750,400; desks hana,230,100 ms_owl,390,165 ben,480,230 *dev,560,165 gus,690,165
Easy 32; par 3; door 720; hooks 230,420 460,460 *600,410 730,440; desks ms_owl,200,100 ada,320,100 *gus,420,100 hana,540,230 ben,620,165
Easy 33; par 3; door 860; hooks 210,460 390,410 590,430 *700,420; desks ben,200,100 dev,430,165 *elif,520,100 ada,550,230 ms_owl,710,100
Easy 34; par 3; door 560; hooks *260,400 360,390 470,420 710,450; desks dev,230,100 ms_owl,400,165 gus,520,230 finn,630,165 *ben,770,100
Easy 35; par 3; door 20; hooks *260,430 400,400 610,450 750,440; desks finn,220,100 ms_owl,340,165 ben,430,230 *cleo,450,100 hana,770,100
Easy 36; par 3; door 400; hooks 220,460 400,450 690,440 *860,410; desks *hana,330,100 ms_owl,470,165 cleo,580,230 ben,660,100 elif,770,100
Easy 37; par 3; door 620; hooks 210,390 350,410 490,460 *680,400; desks cleo,300,100 ms_owl,420,230 dev,430,100 ben,600,165 *finn,740,100
Easy 38; par 3; door 70; hooks 200,450 *380,410 540,470 660,430; desks ms_owl,280,100 *cleo,380,230 finn,480,100 dev,630,165 gus,760,100
Easy 39; par 3; door 490; hooks 360,390 *470,420 590,470 750,460; desks cleo,250,100 gus,340,165 ms_owl,450,100 finn,560,230 *elif,700,100
Easy 40; par 3; door 690; hooks *180,400 340,450 480,470 790,410; desks ada,360,100 dev,500,100 *gus,500,230 ms_owl,630,165 hana,720,100
Easy 41; par 3; door 260; hooks 300,390 420,430 610,470 *770,420; desks ben,290,100 ms_owl,370,165 dev,500,230 gus,540,100 *cleo,700,100
Easy 42; par 3; door 250; hooks *180,390 280,440 390,470 660,410; desks dev,200,100 ben,410,230 ms_owl,420,100 *gus,520,100 hana,600,165
Easy 43; par 3; door 150; hooks 360,440 *490,460 630,390 820,410; desks dev,380,100 ben,500,230 *finn,580,100 gus,700,165 ms_owl,820,100
Easy 44; par 3; door 430; hooks 340,470 530,420 630,450 *760,460; desks *ben,330,100 dev,420,165 gus,500,230 hana,660,165 ms_owl,830,100
Easy 45; par 3; door 300; hooks 360,430 *510,460 640,450 800,400; desks ben,280,100 gus,490,100 ms_owl,550,230 *ada,630,165 hana,780,100
Easy 46; par 3; door 690; hooks 230,470 430,450 *530,460 670,430; desks cleo,310,165 *dev,410,230 finn,510,100 elif,570,230 ms_owl,800,100
Easy 47; par 3; door 690; hooks 250,460 460,440 *600,410 830,470; desks cleo,250,100 finn,420,165 *hana,520,230 ms_owl,590,100 dev,790,100
Easy 48; par 3; door 390; hooks 280,430 500,460 660,440 *760,400; desks *dev,280,100 ben,400,165 ms_owl,480,230 hana,630,100 cleo,750,100
Easy 49; par 3; door 40; hooks 230,440 *550,420 750,470 860,410; desks *cleo,300,100 ms_owl,440,165 dev,530,230 ada,620,165 elif,780,100
Easy 50; par 3; door 80; hooks 320,460 *440,470 570,400 750,420; desks ada,360,100 ben,440,230 ms_owl,520,100 *elif,540,230 gus,630,165
Easy 51; par 4; door 480; hooks 220,460 340,450 *510,440 660,430; desks cleo,190,100 ben,370,100 *dev,380,230 ms_owl,460,165 elif,690,100
Easy 52; par 4; door 870; hooks 240,400 340,440 *640,450 860,470; desks *ben,300,100 hana,470,230 ms_owl,550,100 elif,630,165 gus,740,100
Easy 53; par 4; door 630; hooks *210,390 560,450 660,470 860,460; desks ms_owl,280,100 ada,420,100 *cleo,500,230 ben,630,165 elif,760,100
Easy 54; par 4; door 450; hooks *310,400 420,430 700,410 850,420; desks elif,260,100 ms_owl,480,165 ben,560,230 cleo,670,165 *ada,790,100
Easy 55; par 4; door 290; hooks 220,390 480,450 600,460 *720,430; desks *dev,240,100 ben,360,165 ms_owl,470,230 cleo,580,100 gus,720,100
Easy 56; par 4; door 200; hooks *160,470 500,390 700,440 840,450; desks dev,310,100 hana,480,100 ms_owl,480,230 *cleo,580,165 gus,690,100
Easy 57; par 4; door 640; hooks *140,450 330,460 630,410 800,390; desks *gus,280,100 hana,380,100 ada,500,230 ms_owl,580,165 ben,750,100
Easy 58; par 4; door 520; hooks 390,460 530,420 660,430 *780,450; desks elif,320,100 ada,440,100 *dev,450,230 ms_owl,530,165 finn,620,230
Easy 59; par 4; door 660; hooks *230,410 410,470 670,420 840,440; desks dev,390,165 ms_owl,490,100 *gus,490,230 finn,580,165 hana,690,100
Easy 60; par 4; door 850; hooks 450,470 570,450 *700,460 840,440; desks *gus,390,165 ms_owl,500,100 ben,530,230 finn,660,230 hana,730,100
Easy 61; par 4; door 280; hooks 260,420 400,390 *540,430 660,470; desks cleo,180,100 ms_owl,390,230 elif,480,100 gus,560,230 *finn,650,165
Easy 62; par 4; door 490; hooks 140,430 470,410 *580,460 690,470; desks *finn,210,100 dev,390,230 ada,410,100 ms_owl,490,165 cleo,770,100
Easy 63; par 4; door 860; hooks 250,450 440,430 *680,470 800,390; desks *dev,260,100 ben,510,230 ada,570,100 finn,650,165 ms_owl,730,100
Easy 64; par 4; door 810; hooks 260,430 400,460 *550,410 660,400; desks *elif,220,100 hana,420,100 ms_owl,430,230 dev,550,230 gus,670,165
Easy 65; par 4; door 820; hooks 320,410 440,460 *560,400 680,390; desks *gus,240,100 elif,430,230 ms_owl,460,100 dev,560,230 cleo,650,165
Easy 66; par 4; door 710; hooks 170,470 500,410 650,440 *770,420; desks finn,220,100 *hana,410,165 ms_owl,500,100 ada,560,230 gus,660,165
Easy 67; par 4; door 650; hooks *160,410 320,400 500,430 720,470; desks ada,200,100 cleo,480,230 *hana,500,100 ms_owl,600,165 ben,750,100
Easy 68; par 4; door 620; hooks 380,460 550,390 650,440 *850,420; desks gus,330,100 *elif,450,100 ada,560,165 ms_owl,660,230 finn,790,100
Easy 69; par 4; door 480; hooks *230,390 430,400 580,450 730,470; desks dev,380,100 *ben,400,230 gus,520,230 finn,640,165 ms_owl,720,100
Easy 70; par 4; door 270; hooks 320,390 500,470 650,450 *810,400; desks hana,290,100 finn,450,165 ms_owl,540,230 *cleo,600,100 ben,750,100
Easy 71; par 4; door 240; hooks 330,390 440,470 630,410 *770,400; desks gus,270,100 ms_owl,410,165 *ada,490,230 finn,510,100 hana,700,100
Easy 72; par 4; door 580; hooks *280,450 390,470 620,440 770,460; desks ada,320,165 cleo,450,100 finn,590,230 ms_owl,670,165 *dev,790,100
Easy 73; par 4; door 160; hooks 300,400 *460,420 600,440 730,450; desks ada,200,100 ms_owl,400,230 cleo,470,100 finn,550,165 *gus,660,100
Easy 74; par 4; door 440; hooks 210,450 *500,400 640,410 800,390; desks elif,250,100 dev,420,165 ms_owl,550,230 gus,650,165 *cleo,770,100
Easy 75; par 4; door 240; hooks 330,450 *540,440 660,460 860,470; desks hana,480,230 finn,520,100 ada,610,165 *cleo,690,100 ms_owl,790,100
Easy 76; par 4; door 410; hooks 220,450 *400,430 510,390 740,460; desks ben,270,100 ms_owl,350,165 cleo,540,100 ada,540,230 *dev,740,100
Easy 77; par 4; door 860; hooks 180,420 280,430 *410,470 630,460; desks *finn,180,100 hana,370,230 cleo,480,100 elif,510,230 ms_owl,600,165
Easy 78; par 4; door 500; hooks *140,420 270,440 430,410 650,460; desks hana,190,100 elif,330,165 ben,480,230 ms_owl,560,165 *ada,730,100
Easy 79; par 4; door 760; hooks 290,460 560,430 *670,470 800,450; desks *hana,330,165 ms_owl,420,100 dev,460,230 ada,580,230 gus,680,100
Easy 80; par 4; door 750; hooks 180,460 470,390 710,450 *860,420; desks dev,320,100 *cleo,420,165 finn,500,100 elif,550,230 ms_owl,670,165
Easy 81; par 4; door 170; hooks *230,420 350,400 470,390 640,440; desks elif,290,165 ms_owl,370,230 gus,400,100 *hana,510,230 dev,770,100
Easy 82; par 4; door 570; hooks *200,400 410,410 560,460 690,450; desks ms_owl,200,100 dev,350,165 *elif,430,230 cleo,530,165 ada,620,100
Easy 83; par 4; door 340; hooks *180,410 360,440 460,430 740,400; desks *finn,250,100 hana,380,165 ms_owl,460,230 elif,510,100 cleo,640,165
Easy 84; par 4; door 630; hooks *230,430 330,440 500,450 660,460; desks dev,290,100 gus,430,165 cleo,550,230 ms_owl,650,165 *ada,790,100
Easy 85; par 4; door 690; hooks 340,450 440,430 600,410 *760,420; desks elif,240,100 *gus,370,165 ms_owl,460,230 ben,570,100 finn,600,230
Easy 86; par 4; door 400; hooks *330,410 490,470 670,390 850,450; desks ben,330,100 ms_owl,510,230 dev,540,100 hana,620,165 *elif,710,100
Easy 87; par 4; door 280; hooks *140,440 410,470 590,430 700,460; desks cleo,200,100 ada,360,100 ms_owl,380,230 gus,490,165 *finn,610,100
Easy 88; par 4; door 280; hooks 140,460 270,420 450,410 *800,400; desks elif,290,100 ada,370,165 *cleo,520,230 gus,550,100 ms_owl,690,100
Easy 89; par 4; door 200; hooks 190,470 320,430 680,450 *810,410; desks elif,250,100 ms_owl,360,165 *ada,490,230 gus,580,165 finn,700,100
Easy 90; par 4; door 560; hooks 140,470 420,420 *570,440 680,400; desks *finn,270,100 elif,450,230 ben,530,165 ms_owl,660,165 cleo,780,100
Easy 91; par 4; door 360; hooks 330,400 590,390 750,430 *860,470; desks cleo,260,100 ms_owl,340,165 *hana,460,230 elif,570,230 dev,600,100
Easy 92; par 4; door 70; hooks 150,430 *270,440 560,400 770,450; desks gus,300,100 ms_owl,380,165 ben,470,100 *ada,480,230 dev,620,165
Easy 93; par 4; door 180; hooks *280,470 380,430 580,450 770,440; desks ada,350,165 ms_owl,460,230 cleo,490,100 *ben,570,165 hana,680,165
Easy 94; par 4; door 810; hooks 280,440 480,430 *630,450 790,460; desks *elif,350,165 ada,460,230 gus,480,100 ms_owl,590,230 hana,690,165
Easy 95; par 4; door 330; hooks 200,450 470,440 580,470 *770,410; desks ms_owl,290,100 hana,390,165 ada,520,230 cleo,570,100 *finn,670,100
Easy 96; par 4; door 360; hooks 400,430 630,400 750,420 *860,390; desks *hana,330,100 dev,480,165 ms_owl,570,230 elif,720,100 cleo,830,100
Easy 97; par 4; door 160; hooks *140,450 310,470 470,460 590,430; desks ms_owl,360,230 ada,390,100 dev,490,230 *hana,570,165 elif,710,100
Easy 98; par 4; door 450; hooks 150,430 *370,420 500,390 700,460; desks ms_owl,240,100 elif,330,165 ada,480,230 cleo,590,165 *ben,740,100
Easy 99; par 4; door 390; hooks 230,470 500,390 610,430 *810,400; desks finn,240,100 gus,360,100 ms_owl,460,165 *ben,570,230 elif,760,100
Easy 100; par 4; door 660; hooks *170,440 370,450 580,460 730,400; desks finn,270,100 *hana,430,100 ben,510,230 ms_owl,590,165 cleo,720,100
Medium 1; par 5; door 20; hooks 190,450 *370,440 480,400 630,410 820,430; desks dev,290,100 ben,380,165 elif,460,100 *gus,540,230 ms_owl,580,100 *hana,750,100
Medium 2; par 5; door 800; hooks 160,430 340,410 *510,440 610,470 720,460; desks *elif,300,165 *dev,400,230 ms_owl,410,100 finn,500,230 ada,580,165 gus,700,100
Medium 3; par 5; door 410; hooks 230,470 *390,440 510,450 650,460 830,390; desks dev,260,100 gus,370,100 ms_owl,500,165 *cleo,580,230 ada,590,100 *hana,800,100
Medium 4; par 5; door 630; hooks *190,470 300,440 400,450 590,430 840,400; desks ms_owl,250,100 dev,350,100 *finn,480,100 *gus,510,230 ada,620,165 hana,730,100
Medium 5; par 5; door 520; hooks 190,440 380,430 500,400 610,420 *760,410; desks finn,230,100 cleo,330,100 *hana,420,165 ms_owl,500,100 ada,520,230 *ben,690,100
Medium 6; par 5; door 790; hooks 250,390 410,430 *540,400 640,440 840,460; desks *ben,250,100 ms_owl,350,100 elif,450,100 dev,460,230 *cleo,550,165 finn,650,165
Medium 7; par 5; door 70; hooks 200,420 *370,410 520,440 620,460 790,470; desks ms_owl,280,100 cleo,360,165 *finn,440,100 hana,520,230 *elif,540,100 gus,700,100
Medium 8; par 5; door 540; hooks *170,420 280,410 410,430 580,470 700,390; desks ms_owl,230,100 *dev,380,100 *cleo,470,230 gus,550,165 elif,660,100 ben,770,100
Medium 9; par 5; door 640; hooks *140,400 250,430 400,470 580,420 790,460; desks *cleo,230,100 ms_owl,340,100 *gus,440,230 ben,450,100 elif,600,165 ada,750,100
Medium 10; par 5; door 740; hooks *180,420 320,390 470,470 660,400 860,430; desks *ada,280,100 hana,390,100 *cleo,510,230 ms_owl,550,100 gus,630,165 finn,760,100
Medium 11; par 5; door 600; hooks *140,430 240,470 470,400 650,440 820,460; desks hana,220,100 *ada,320,100 ms_owl,460,100 *elif,510,230 gus,640,165 dev,720,100
Medium 12; par 5; door 440; hooks 140,460 340,470 510,390 620,410 *780,420; desks ms_owl,230,100 cleo,340,165 gus,420,100 *dev,480,230 *elif,660,100 ada,780,100
Medium 13; par 5; door 550; hooks 270,450 440,430 540,400 *650,420 810,460; desks *gus,240,100 dev,390,100 ben,450,230 *hana,490,100 ms_owl,690,165 elif,790,100
Medium 14; par 5; door 600; hooks *220,390 420,400 590,470 710,430 820,440; desks ms_owl,240,100 ben,340,100 *dev,470,100 *gus,510,230 cleo,590,165 hana,710,100
Medium 15; par 5; door 620; hooks 340,410 470,440 590,460 720,450 *820,390; desks gus,280,100 *dev,420,100 ada,510,165 ms_owl,590,230 elif,670,165 *finn,790,100
Medium 16; par 5; door 470; hooks 170,440 *290,420 460,430 610,400 740,410; desks ben,230,100 *elif,340,100 *finn,450,230 cleo,530,165 ms_owl,610,100 hana,780,100
Medium 17; par 5; door 540; hooks *140,410 290,420 440,450 570,470 730,440; desks *hana,230,100 cleo,360,100 *finn,420,230 ben,540,165 gus,630,100 ms_owl,760,100
Medium 18; par 5; door 760; hooks 270,400 380,440 490,430 *630,420 800,460; desks hana,330,165 *finn,410,100 ms_owl,450,230 gus,550,230 *elif,580,100 dev,670,165
Medium 19; par 5; door 870; hooks 260,430 370,470 500,440 610,460 *790,450; desks cleo,260,100 *finn,380,165 *ada,460,230 hana,550,100 ms_owl,560,230 elif,650,165
Medium 20; par 5; door 870; hooks 360,440 470,470 *600,450 710,460 860,420; desks *dev,250,100 elif,370,100 finn,510,230 ada,560,100 ms_owl,620,230 *ben,700,165
Medium 21; par 5; door 200; hooks 140,410 250,420 420,450 570,400 *690,440; desks cleo,200,100 ms_owl,310,165 *gus,400,230 *dev,490,165 hana,620,100 finn,760,100
Medium 22; par 5; door 170; hooks 280,460 430,450 610,440 740,410 *840,430; desks ada,240,100 ms_owl,370,165 *gus,500,230 *hana,580,100 finn,690,165 cleo,770,100
Medium 23; par 5; door 20; hooks 180,460 *320,430 450,390 690,470 840,440; desks gus,270,100 ms_owl,360,165 *ada,440,100 elif,550,230 *finn,620,100 hana,790,100
Medium 24; par 5; door 50; hooks 370,440 *500,470 600,460 740,430 860,420; desks cleo,260,100 hana,410,165 ms_owl,510,230 dev,590,100 *finn,620,230 *ada,810,100
Medium 25; par 5; door 260; hooks 140,460 330,470 450,400 560,420 *780,450; desks finn,220,100 hana,350,165 *dev,470,230 ms_owl,510,100 *ben,630,100 ada,740,100
Medium 26; par 5; door 650; hooks 250,400 380,470 490,410 *650,460 830,390; desks *ben,260,100 finn,360,100 hana,520,100 *dev,520,230 ms_owl,600,165 elif,770,100
Medium 27; par 5; door 710; hooks *310,430 450,410 550,450 680,470 840,460; desks cleo,220,100 ada,340,100 *dev,440,100 *gus,600,230 ms_owl,700,165 elif,790,100
Medium 28; par 5; door 20; hooks 170,400 370,460 590,410 *740,440 850,470; desks ms_owl,290,100 cleo,380,165 *elif,470,100 gus,490,230 *dev,590,100 ben,730,100
Medium 29; par 5; door 220; hooks 200,410 380,390 550,440 660,400 *850,450; desks elif,280,100 finn,360,165 *hana,470,230 gus,490,100 *dev,660,100 ms_owl,760,100
Medium 30; par 5; door 140; hooks 230,420 410,410 560,390 760,430 *860,460; desks hana,240,100 ms_owl,340,165 *elif,470,100 gus,470,230 *dev,600,100 finn,780,100
Medium 31; par 5; door 330; hooks *240,450 410,390 510,470 620,400 740,420; desks *finn,230,100 *hana,450,230 ben,460,100 ada,540,165 ms_owl,620,100 dev,740,100
Medium 32; par 5; door 350; hooks *230,460 370,440 580,470 710,430 860,400; desks cleo,260,100 ms_owl,460,165 *ada,580,230 *gus,610,100 dev,690,165 finn,780,100
Medium 33; par 5; door 240; hooks 370,470 510,460 620,430 720,410 *840,400; desks ms_owl,260,100 elif,430,165 hana,540,230 *ada,560,100 *ben,680,100 cleo,800,100
Medium 34; par 5; door 520; hooks *170,470 280,460 440,410 570,400 760,450; desks ada,260,100 *dev,390,100 cleo,440,230 ms_owl,550,230 hana,630,165 *elif,740,100
Medium 35; par 6; door 710; hooks 150,470 380,430 520,390 630,450 *770,420; desks ben,220,100 *dev,370,100 ms_owl,450,165 cleo,540,100 *hana,550,230 finn,650,165
Medium 36; par 6; door 130; hooks *150,460 340,450 500,430 660,440 770,470; desks dev,340,100 cleo,410,230 *ada,440,100 *finn,540,230 hana,640,165 ms_owl,770,100
Medium 37; par 6; door 680; hooks 140,430 290,460 420,400 570,450 *780,440; desks ben,290,100 *elif,370,165 *dev,450,100 ms_owl,480,230 finn,560,100 hana,670,100
Medium 38; par 6; door 220; hooks 150,430 250,420 440,410 570,440 *720,460; desks cleo,190,100 ms_owl,320,165 *dev,430,230 *gus,440,100 hana,620,100 ben,760,100
Medium 39; par 6; door 230; hooks 140,440 280,430 460,460 620,390 *720,400; desks ms_owl,250,100 gus,340,165 *dev,470,230 finn,480,100 *ada,610,100 cleo,710,100
Medium 40; par 6; door 180; hooks *240,390 440,420 570,440 720,460 830,430; desks dev,300,100 ada,380,165 cleo,500,100 *hana,500,230 *ben,590,165 ms_owl,730,100
Medium 41; par 6; door 640; hooks *250,430 410,470 550,450 710,390 840,420; desks hana,240,100 cleo,420,165 *gus,520,100 *dev,560,230 ms_owl,680,165 ada,770,100
Medium 42; par 6; door 580; hooks 160,400 310,460 510,390 630,410 *780,450; desks gus,250,100 *hana,340,165 ms_owl,420,100 elif,450,230 *ben,550,165 dev,760,100
Medium 43; par 6; door 170; hooks *150,460 380,440 490,450 720,410 840,400; desks hana,290,100 ben,410,165 *cleo,510,230 *ada,560,100 ms_owl,640,165 gus,780,100
Medium 44; par 6; door 230; hooks *350,460 480,440 610,400 720,430 860,450; desks *cleo,390,165 ms_owl,480,230 ada,490,100 *gus,630,230 elif,710,165 ben,830,100
Medium 45; par 6; door 400; hooks 260,450 470,460 570,420 680,390 *860,410; desks finn,250,100 hana,400,100 ms_owl,480,165 *gus,580,230 *ada,670,100 elif,780,100
Medium 46; par 6; door 780; hooks *210,440 360,390 510,400 720,470 840,460; desks *ada,380,100 *gus,450,230 elif,500,100 hana,560,230 ms_owl,660,165 cleo,760,100
Medium 47; par 6; door 820; hooks 260,430 410,410 550,390 *690,420 850,460; desks *hana,240,100 *ben,390,100 elif,470,230 cleo,530,100 ms_owl,610,165 ada,690,100
Medium 48; par 6; door 370; hooks 310,420 510,440 610,470 760,400 *860,410; desks elif,260,100 dev,370,100 ms_owl,500,165 *ben,580,230 *cleo,610,100 finn,780,100
Medium 49; par 6; door 840; hooks 190,460 330,420 470,440 590,410 *710,450; desks ada,330,100 *hana,410,230 elif,500,100 ms_owl,530,230 *gus,610,165 finn,770,100
Medium 50; par 6; door 210; hooks 140,390 270,430 370,400 510,450 *640,420; desks elif,210,100 ms_owl,290,165 *cleo,390,230 *ada,420,100 dev,530,165 hana,700,100
Medium 51; par 6; door 440; hooks *140,420 280,440 390,460 550,430 650,470; desks *ada,170,100 gus,310,100 *ben,350,230 hana,440,165 ms_owl,540,100 cleo,720,100
Medium 52; par 6; door 250; hooks 260,450 390,420 490,470 670,460 *830,430; desks elif,250,100 ms_owl,410,165 *finn,500,100 *gus,500,230 ben,660,100 hana,770,100
Medium 53; par 6; door 200; hooks 250,430 390,400 520,440 670,460 *790,450; desks elif,260,100 ben,340,165 *gus,470,230 *hana,520,100 ms_owl,650,100 dev,790,100
Medium 54; par 6; door 260; hooks *150,440 260,410 360,400 460,450 570,470; desks ms_owl,200,100 cleo,350,230 ada,440,165 *gus,520,100 *elif,520,230 ben,680,100
Medium 55; par 6; door 500; hooks *150,390 320,440 440,410 600,430 750,460; desks elif,230,100 *gus,370,100 *finn,420,230 ms_owl,510,165 ben,630,100 ada,740,100
Medium 56; par 6; door 560; hooks 140,440 290,400 460,390 600,460 *790,420; desks *elif,260,100 cleo,390,165 finn,490,100 ms_owl,520,230 dev,610,165 *ben,730,100
Medium 57; par 6; door 680; hooks *140,410 270,440 500,420 690,460 830,470; desks elif,250,100 ms_owl,350,100 *gus,470,230 *ben,490,100 finn,620,165 cleo,720,100
Medium 58; par 6; door 770; hooks 140,460 320,470 420,440 540,390 *820,430; desks ms_owl,230,100 gus,330,100 *hana,410,165 *ben,510,100 finn,540,230 elif,640,100
Medium 59; par 6; door 640; hooks *240,450 380,410 520,460 670,390 850,440; desks hana,230,100 *elif,400,100 cleo,520,100 *ada,570,230 finn,670,165 ms_owl,780,100
Medium 60; par 6; door 370; hooks 300,420 *510,430 610,400 750,440 860,450; desks ben,220,100 elif,340,100 finn,510,100 ms_owl,540,230 *hana,610,100 *dev,690,165
Medium 61; par 6; door 640; hooks *290,450 410,430 590,440 700,400 820,410; desks ms_owl,240,100 hana,390,100 *ben,510,100 *elif,540,230 cleo,650,165 dev,770,100
Medium 62; par 6; door 260; hooks 140,470 420,430 520,390 640,410 *860,460; desks ms_owl,250,100 ada,340,165 *finn,480,230 elif,520,100 *cleo,620,100 dev,730,100
Medium 63; par 6; door 690; hooks *180,390 280,440 520,410 630,430 830,450; desks hana,260,100 elif,400,100 ms_owl,480,230 *ada,500,100 *finn,580,165 cleo,720,100
Medium 64; par 6; door 720; hooks 150,450 290,470 630,440 760,400 *860,420; desks cleo,320,100 *finn,400,165 ada,480,100 *ben,510,230 ms_owl,610,165 gus,700,100
Medium 65; par 6; door 350; hooks *340,470 480,420 640,400 760,460 860,410; desks ms_owl,260,100 gus,500,165 *ben,590,230 finn,620,100 dev,700,165 *cleo,790,100
Medium 66; par 6; door 730; hooks 150,440 300,450 440,430 *570,410 710,470; desks ms_owl,190,100 dev,290,100 *finn,380,230 *ada,430,100 ben,510,165 gus,590,100
Medium 67; par 6; door 630; hooks 190,430 *290,410 400,440 540,470 690,460; desks ada,200,100 *hana,400,165 ms_owl,490,100 *gus,520,230 elif,640,165 ben,730,100
Medium 68; par 7; door 750; hooks 220,430 360,440 480,400 620,470 *860,450; desks finn,250,100 ada,350,100 *ben,430,165 *dev,520,100 hana,550,230 ms_owl,640,165
Medium 69; par 7; door 860; hooks 200,450 440,400 *540,410 670,460 800,420; desks *hana,260,100 elif,360,100 ada,490,230 ms_owl,540,100 gus,620,165 *ben,700,100
Medium 70; par 7; door 750; hooks 140,430 280,470 620,410 720,420 *850,440; desks finn,250,100 ada,360,165 *gus,450,100 *ben,510,230 ms_owl,630,165 cleo,740,100
Medium 71; par 7; door 330; hooks 310,430 *410,440 530,460 630,410 860,470; desks dev,220,100 ms_owl,330,165 ben,470,230 hana,590,230 *cleo,610,100 *gus,810,100
Medium 72; par 7; door 740; hooks *300,450 420,430 560,460 680,440 780,470; desks finn,400,165 ada,480,100 *ben,480,230 *hana,610,230 ms_owl,710,165 elif,810,100
Medium 73; par 7; door 640; hooks 140,420 *250,390 350,430 460,470 570,450; desks *finn,170,100 *ada,320,230 cleo,480,100 hana,500,230 ben,620,165 ms_owl,710,100
Medium 74; par 7; door 470; hooks *140,420 280,390 460,400 660,410 780,460; desks gus,230,100 cleo,360,100 *finn,460,230 ada,540,165 ms_owl,630,100 *hana,730,100
Medium 75; par 7; door 680; hooks 140,400 250,420 410,430 580,470 *750,450; desks elif,240,100 *dev,320,165 *hana,410,100 finn,450,230 cleo,510,100 ms_owl,600,165
Medium 76; par 7; door 190; hooks *280,420 470,390 580,400 700,450 860,440; desks cleo,330,100 ms_owl,410,165 ben,490,230 *hana,510,100 *ada,600,165 elif,680,100
Medium 77; par 7; door 830; hooks 140,420 300,410 400,470 *500,450 660,460; desks cleo,270,165 *elif,370,230 *hana,420,100 ada,490,230 ben,550,100 ms_owl,660,100
Medium 78; par 7; door 380; hooks 310,410 450,440 630,470 *760,400 860,390; desks *ada,280,100 gus,390,100 cleo,480,165 *finn,560,230 ms_owl,630,100 dev,770,100
Medium 79; par 7; door 140; hooks *170,400 400,420 530,450 660,440 810,430; desks dev,260,100 ms_owl,360,165 ada,460,230 *finn,500,100 *elif,590,165 cleo,670,100
Medium 80; par 7; door 130; hooks 140,460 *300,470 410,420 520,390 670,440; desks finn,300,165 elif,380,230 *dev,460,165 *cleo,540,230 ms_owl,590,100 ben,780,100
Medium 81; par 7; door 580; hooks 170,460 300,450 400,420 580,470 *860,440; desks ada,290,100 gus,370,165 *cleo,450,100 hana,480,230 ms_owl,650,165 *ben,770,100
Medium 82; par 7; door 250; hooks 220,440 320,470 490,400 *660,390 770,420; desks ms_owl,260,100 cleo,340,165 dev,460,100 *elif,460,230 *ben,640,100 gus,740,100
Medium 83; par 7; door 870; hooks 210,470 460,390 620,460 *730,430 860,450; desks *ada,260,100 dev,430,100 elif,500,230 ben,550,100 ms_owl,640,165 *finn,720,100
Medium 84; par 7; door 50; hooks 250,420 350,400 *450,440 660,430 850,470; desks finn,310,100 *elif,410,165 *ada,490,100 hana,530,230 dev,650,100 ms_owl,750,100
Medium 85; par 7; door 380; hooks 240,460 420,450 590,400 760,410 *860,390; desks *dev,260,100 finn,380,100 ms_owl,470,165 *cleo,550,230 ben,650,100 hana,770,100
Medium 86; par 7; door 810; hooks 270,420 430,460 550,440 670,430 *840,470; desks gus,240,100 ms_owl,370,165 *elif,470,230 ada,540,100 cleo,570,230 *ben,690,100
Medium 87; par 7; door 500; hooks 140,410 *250,450 420,390 660,420 820,430; desks gus,230,100 finn,360,100 *dev,480,230 ms_owl,570,165 cleo,650,100 *ada,760,100
Medium 88; par 7; door 850; hooks 300,460 400,470 *530,450 640,410 780,440; desks ms_owl,210,100 dev,350,165 ada,440,230 *gus,490,100 *elif,600,230 finn,720,100
Medium 89; par 7; door 580; hooks *230,420 340,440 440,410 540,450 660,470; desks ben,340,100 *ada,360,230 *elif,470,230 ms_owl,550,165 dev,660,100 hana,780,100
Medium 90; par 7; door 620; hooks 180,410 *280,390 520,460 700,430 860,470; desks cleo,230,100 *dev,350,100 gus,500,100 *ben,500,230 finn,610,165 ms_owl,730,100
Medium 91; par 7; door 630; hooks 140,420 280,400 550,390 *760,440 860,470; desks elif,280,100 ada,360,165 *hana,440,100 gus,480,230 *cleo,540,100 ms_owl,630,165
Medium 92; par 7; door 860; hooks 260,460 390,440 580,400 *710,450 860,470; desks hana,350,165 ben,460,100 ms_owl,510,230 *dev,560,100 *ada,640,165 cleo,720,100
Medium 93; par 7; door 870; hooks 310,470 470,450 610,430 *750,440 850,420; desks *ben,370,165 gus,460,100 dev,510,230 ms_owl,570,100 cleo,660,165 *elif,740,100
Medium 94; par 7; door 770; hooks 320,430 510,400 630,410 *730,440 840,450; desks ada,240,100 *dev,460,100 *hana,490,230 gus,600,100 cleo,610,230 ms_owl,710,165
Medium 95; par 7; door 740; hooks 280,410 380,390 560,420 *670,440 790,470; desks ben,200,100 *dev,420,100 *finn,430,230 ms_owl,570,230 gus,580,100 cleo,680,165
Medium 96; par 7; door 160; hooks *260,420 400,460 540,470 670,440 820,410; desks finn,370,165 ms_owl,490,230 *gus,500,100 *ben,580,165 dev,660,100 ada,780,100
Medium 97; par 7; door 610; hooks 150,420 310,460 500,410 *650,430 810,470; desks hana,280,100 cleo,360,165 *dev,450,100 finn,450,230 ms_owl,560,165 *gus,740,100
Medium 98; par 7; door 360; hooks 140,450 330,420 600,400 *710,390 850,430; desks *ben,230,100 dev,340,100 hana,420,165 *elif,500,230 ms_owl,590,100 ada,710,100
Medium 99; par 7; door 270; hooks *200,460 500,430 630,400 760,440 860,390; desks ben,370,100 ms_owl,450,165 ada,550,230 *cleo,590,100 *dev,680,165 hana,760,100
Medium 100; par 7; door 720; hooks 150,440 270,410 410,430 590,390 *710,400; desks ms_owl,220,100 ben,330,100 *cleo,410,165 *dev,490,100 elif,510,230 gus,610,165
Hard 1; par 8; door 760; hooks 330,450 480,400 600,470 700,460 *800,430; desks ms_owl,260,100 *finn,390,165 *gus,470,100 dev,490,230 hana,570,100 ada,630,230 cleo,710,165
Hard 2; par 8; door 20; hooks *170,430 270,410 380,450 530,460 630,470; desks *ben,210,100 ms_owl,300,165 *finn,380,230 *cleo,430,100 elif,490,230 ada,630,100 hana,770,100
Hard 3; par 8; door 160; hooks *150,450 360,440 460,460 570,390 840,470; desks elif,290,100 gus,370,165 *finn,460,230 *cleo,480,100 hana,560,165 ada,640,100 ms_owl,760,100
Hard 4; par 8; door 180; hooks 230,430 340,440 440,420 600,450 *720,400; desks ada,210,100 *gus,330,165 *dev,460,230 ben,510,100 ms_owl,560,230 cleo,620,100 *elif,780,100
Hard 5; par 8; door 880; hooks 220,420 330,390 *430,440 550,470 650,460; desks ms_owl,200,100 dev,310,165 ben,390,230 *ada,440,100 *hana,510,230 elif,620,165 cleo,730,100
Hard 6; par 8; door 640; hooks 140,430 250,420 510,450 *670,410 800,440; desks cleo,250,100 ms_owl,330,165 *finn,410,100 *ada,450,230 hana,510,100 *dev,590,165 elif,760,100
Hard 7; par 8; door 860; hooks 220,470 340,440 490,450 620,460 *720,410; desks ada,220,100 finn,340,165 ms_owl,430,230 *gus,530,100 *cleo,540,230 hana,630,165 elif,740,100
Hard 8; par 8; door 690; hooks 270,450 *390,420 510,470 610,460 770,440; desks ms_owl,240,100 *ada,350,100 hana,430,230 cleo,530,100 *finn,600,230 elif,680,165 *ben,790,100
Hard 9; par 8; door 690; hooks 140,460 *250,430 370,400 490,420 590,440; desks *gus,240,100 dev,360,100 finn,370,230 *ada,530,230 ms_owl,540,100 hana,620,165 elif,730,100
Hard 10; par 8; door 860; hooks 380,410 490,400 630,420 730,430 *860,440; desks elif,240,100 gus,390,165 hana,500,230 *ben,550,100 *finn,600,230 ms_owl,680,165 *ada,770,100
Hard 11; par 8; door 870; hooks 150,440 300,450 460,410 590,420 *770,460; desks hana,220,100 ada,340,165 cleo,420,230 *elif,520,100 *finn,520,230 ms_owl,620,165 ben,730,100
Hard 12; par 8; door 50; hooks *250,440 410,410 560,470 660,430 780,420; desks *finn,270,100 gus,380,165 *dev,470,100 *cleo,470,230 elif,570,230 ms_owl,660,165 ben,790,100
Hard 13; par 8; door 200; hooks 260,410 450,470 630,400 *740,430 860,460; desks ada,260,100 elif,350,165 *finn,460,230 ms_owl,470,100 cleo,570,100 dev,650,165 *gus,730,100
Hard 14; par 8; door 60; hooks *160,450 310,410 410,390 540,440 670,460; desks *ben,190,100 elif,340,165 *gus,420,230 *ada,480,100 hana,530,230 dev,610,165 ms_owl,730,100
Hard 15; par 8; door 210; hooks 220,470 420,410 550,430 *660,420 760,450; desks ms_owl,230,100 dev,340,165 *elif,420,230 ada,460,100 hana,550,165 *gus,660,100 ben,770,100
Hard 16; par 8; door 710; hooks *180,420 280,400 400,450 500,460 640,410; desks dev,190,100 *ada,300,100 cleo,390,230 elif,430,100 *hana,510,230 ms_owl,640,165 *gus,730,100
Hard 17; par 8; door 280; hooks 230,470 330,440 530,390 *680,420 840,450; desks ms_owl,260,100 dev,370,165 *elif,460,230 finn,580,100 gus,580,230 ben,660,165 *cleo,770,100
Hard 18; par 8; door 880; hooks 190,420 330,440 450,450 560,470 *680,410; desks ms_owl,220,100 cleo,330,165 dev,410,230 *ben,510,100 *ada,510,230 finn,610,165 *hana,750,100
Hard 19; par 8; door 700; hooks 180,460 *310,420 410,410 540,430 660,470; desks *hana,220,100 *ben,340,100 finn,400,230 elif,550,100 gus,560,230 ms_owl,650,165 ada,770,100
Hard 20; par 8; door 30; hooks *170,470 280,440 400,460 610,400 780,450; desks *gus,250,100 hana,380,165 *dev,460,230 *elif,530,100 ms_owl,560,230 cleo,640,165 ben,760,100
Hard 21; par 8; door 140; hooks 170,400 270,430 390,420 520,470 *620,460; desks dev,170,100 ms_owl,260,165 *finn,350,230 ben,480,230 ada,530,100 elif,640,100 *hana,750,100
Hard 22; par 8; door 730; hooks *250,450 350,460 480,440 590,400 730,410; desks elif,210,100 *ada,350,165 gus,440,230 hana,460,100 *ben,560,230 ms_owl,660,165 *cleo,760,100
Hard 23; par 8; door 190; hooks 260,470 390,430 640,450 *760,410 860,440; desks cleo,280,100 finn,360,165 gus,450,100 *hana,480,230 ada,560,100 ms_owl,650,165 *elif,730,100
Hard 24; par 8; door 290; hooks 260,460 410,430 590,420 *690,390 860,440; desks *finn,230,100 gus,330,100 ms_owl,410,165 *elif,490,230 *ada,600,230 ben,640,100 dev,750,100
Hard 25; par 8; door 850; hooks 200,410 320,440 500,430 600,450 *760,470; desks ben,200,100 ms_owl,320,165 ada,410,230 *finn,490,100 *gus,520,230 elif,600,165 hana,730,100
Hard 26; par 8; door 50; hooks 280,470 390,460 *550,450 670,410 770,440; desks *finn,280,100 ms_owl,390,165 *gus,470,230 *elif,550,100 hana,590,230 ada,690,100 dev,790,100
Hard 27; par 8; door 220; hooks 140,460 270,450 480,400 *710,390 810,420; desks finn,240,100 hana,370,165 dev,450,100 ms_owl,470,230 *ada,580,100 elif,660,165 *cleo,740,100
Hard 28; par 8; door 130; hooks 140,410 240,440 340,470 460,420 *590,460; desks *hana,170,100 ben,250,165 *elif,330,230 gus,440,230 finn,520,100 *ada,630,100 ms_owl,730,100
Hard 29; par 8; door 180; hooks 220,470 400,440 520,430 630,400 *800,450; desks ben,250,100 elif,330,165 *dev,440,230 ms_owl,580,230 gus,590,100 *ada,690,100 hana,790,100
Hard 30; par 8; door 140; hooks *150,420 280,410 470,450 630,430 760,470; desks *dev,290,100 *ada,390,100 ms_owl,400,230 gus,500,100 elif,500,230 ben,580,165 *hana,730,100
Hard 31; par 8; door 800; hooks 290,400 390,470 510,430 620,390 *810,450; desks hana,240,100 elif,370,165 gus,450,230 *ben,530,100 *cleo,550,230 ms_owl,660,100 ada,760,100
Hard 32; par 8; door 320; hooks 320,450 530,430 650,460 *760,400 860,410; desks ben,260,100 *elif,360,100 hana,440,165 *cleo,530,230 ms_owl,610,100 ada,690,165 *gus,800,100
Hard 33; par 8; door 740; hooks *280,420 400,450 510,470 630,410 810,460; desks gus,210,100 *dev,350,100 cleo,450,230 hana,460,100 *ada,570,230 ms_owl,680,165 ben,780,100
Hard 34; par 8; door 860; hooks 180,460 310,470 470,430 590,410 *750,420; desks hana,240,100 cleo,360,165 ms_owl,440,230 *ben,540,100 *elif,540,230 dev,630,165 *finn,730,100
Hard 35; par 8; door 870; hooks 140,450 270,470 *400,430 520,400 620,410; desks ms_owl,230,100 dev,350,100 ada,410,230 *cleo,500,100 *ben,520,230 gus,620,165 hana,730,100
Hard 36; par 8; door 530; hooks 140,430 *310,400 440,470 540,460 740,440; desks elif,210,100 *dev,330,100 finn,430,100 *gus,480,230 ben,560,165 ms_owl,650,100 *hana,750,100
Hard 37; par 8; door 850; hooks 310,470 450,420 600,430 720,450 *830,440; desks hana,220,100 ada,370,165 ms_owl,470,230 *dev,510,100 *ben,570,230 cleo,650,165 gus,790,100
Hard 38; par 8; door 770; hooks *310,420 450,400 550,460 650,410 860,430; desks *dev,270,100 ms_owl,380,100 *finn,480,100 ada,490,230 cleo,590,230 elif,690,165 *gus,800,100
Hard 39; par 8; door 880; hooks 250,430 370,410 530,460 630,470 *770,440; desks cleo,220,100 gus,340,165 hana,430,230 *elif,520,100 *dev,530,230 ms_owl,630,165 ada,790,100
Hard 40; par 8; door 230; hooks 320,460 500,470 610,430 *760,440 860,450; desks finn,250,100 *elif,380,165 *ada,470,230 gus,480,100 dev,590,100 ms_owl,670,165 *hana,770,100
Hard 41; par 9; door 760; hooks 150,450 340,430 490,390 600,420 *830,470; desks gus,210,100 *ben,350,100 finn,430,165 ada,530,100 *dev,530,230 ms_owl,630,165 cleo,740,100
Hard 42; par 9; door 690; hooks 160,450 *260,420 390,440 550,470 680,400; desks *ada,250,100 ms_owl,350,165 hana,430,100 gus,540,100 *cleo,540,230 finn,650,165 *ben,750,100
Hard 43; par 9; door 320; hooks 360,450 480,430 600,440 *740,410 840,420; desks elif,230,100 ada,350,100 ms_owl,430,165 *dev,520,230 finn,580,100 hana,660,165 *cleo,770,100
Hard 44; par 9; door 200; hooks 260,410 440,450 580,460 *740,440 860,470; desks *ben,270,100 ms_owl,350,165 *gus,450,230 dev,480,100 finn,580,100 cleo,660,165 *ada,780,100
Hard 45; par 9; door 240; hooks 140,430 *290,390 400,400 600,410 830,460; desks ms_owl,210,100 dev,380,165 *elif,460,230 ada,480,100 hana,560,165 *gus,640,100 ben,770,100
Hard 46; par 9; door 690; hooks 170,440 *280,410 380,450 580,400 760,460; desks hana,220,100 *dev,360,100 cleo,440,165 *ada,530,230 ms_owl,540,100 *finn,650,165 ben,780,100
Hard 47; par 9; door 880; hooks 140,470 260,440 530,420 *660,390 860,450; desks cleo,260,100 hana,360,100 *dev,450,165 ben,530,100 finn,540,230 ms_owl,620,165 *gus,710,100
Hard 48; par 9; door 700; hooks *210,470 310,440 450,450 550,410 750,460; desks *hana,230,100 dev,350,100 cleo,430,230 ms_owl,460,100 *finn,570,230 ada,670,165 *gus,780,100
Hard 49; par 9; door 560; hooks 160,420 *300,390 400,410 530,440 710,430; desks *finn,230,100 ada,350,165 cleo,430,100 *gus,510,230 ms_owl,590,165 elif,670,100 hana,770,100
Hard 50; par 9; door 260; hooks 380,450 500,430 630,460 730,400 *840,420; desks ada,240,100 *ben,340,100 gus,420,165 *elif,500,230 ms_owl,620,100 hana,650,230 *dev,830,100
Hard 51; par 9; door 260; hooks 140,450 *240,430 370,400 630,390 800,440; desks ms_owl,220,100 dev,380,165 *cleo,470,230 finn,500,100 hana,580,165 *ada,670,100 elif,780,100
Hard 52; par 9; door 360; hooks 320,460 480,440 580,470 *740,420 860,430; desks finn,240,100 *gus,350,100 dev,450,165 *ada,530,230 elif,610,100 ms_owl,690,165 *hana,800,100
Hard 53; par 9; door 500; hooks 150,400 *290,410 520,450 650,470 810,440; desks ms_owl,260,100 gus,340,165 elif,420,100 *finn,470,230 ada,560,165 ben,640,100 *dev,750,100
Hard 54; par 9; door 330; hooks 370,430 510,460 650,400 *760,420 860,450; desks ms_owl,240,100 *ben,360,100 cleo,450,165 *elif,530,230 finn,610,100 gus,690,165 *ada,800,100
Hard 55; par 9; door 550; hooks 150,460 280,410 520,420 *640,390 800,440; desks *cleo,270,100 elif,350,165 finn,430,100 *dev,460,230 ada,550,165 ms_owl,680,100 ben,780,100
Hard 56; par 9; door 550; hooks 160,460 *280,430 380,420 590,410 850,450; desks *dev,260,100 finn,340,165 ms_owl,420,100 *elif,510,230 *gus,590,165 cleo,670,100 ada,780,100
Hard 57; par 9; door 250; hooks 230,470 350,440 540,410 *750,460 860,450; desks dev,270,100 elif,360,165 gus,470,100 *ben,470,230 cleo,570,100 ms_owl,650,165 *finn,780,100
Hard 58; par 9; door 160; hooks *170,450 390,400 510,430 660,440 860,470; desks *cleo,270,100 hana,350,165 dev,450,100 *elif,450,230 ms_owl,550,165 *ben,630,100 finn,760,100
Hard 59; par 9; door 610; hooks 140,440 250,410 470,390 *610,450 790,460; desks hana,210,100 *ben,310,100 ms_owl,390,165 elif,470,100 cleo,470,230 *dev,560,165 finn,720,100
Hard 60; par 9; door 570; hooks 160,450 *300,410 420,390 570,400 720,430; desks *dev,290,100 ms_owl,370,165 ben,450,100 *ada,490,230 *elif,600,165 gus,680,100 finn,780,100
Hard 61; par 9; door 640; hooks *170,440 280,410 400,400 510,450 650,460; desks *finn,190,100 cleo,360,230 hana,400,100 *ben,510,230 elif,590,165 dev,670,100 ms_owl,770,100
Hard 62; par 9; door 750; hooks 230,410 340,460 490,430 640,470 *850,450; desks ben,270,100 *hana,370,100 dev,450,165 ms_owl,530,100 *ada,540,230 elif,640,165 *gus,740,100
Hard 63; par 9; door 740; hooks 140,430 250,410 410,420 620,450 *750,440; desks dev,210,100 *elif,320,100 finn,400,165 cleo,480,100 *gus,510,230 ms_owl,630,165 hana,710,100
Hard 64; par 9; door 670; hooks 160,440 *270,420 390,410 530,470 640,450; desks *ada,210,100 elif,360,100 ms_owl,370,230 hana,510,100 *cleo,530,230 finn,620,165 *dev,750,100
Hard 65; par 9; door 150; hooks *140,450 320,410 480,420 650,440 820,470; desks gus,260,100 ben,350,165 *hana,440,230 finn,480,100 ada,560,165 *dev,640,100 ms_owl,760,100
Hard 66; par 9; door 540; hooks 150,470 *250,440 350,460 550,410 700,450; desks *elif,210,100 ms_owl,330,165 hana,410,100 *ben,490,230 dev,570,165 *cleo,660,100 ada,790,100
Hard 67; par 9; door 340; hooks 190,430 380,420 550,400 *740,450 840,470; desks ada,210,100 ms_owl,310,100 elif,420,165 *hana,510,230 ben,560,100 gus,640,165 *finn,740,100
Hard 68; par 9; door 740; hooks 190,450 350,420 490,440 620,430 *860,470; desks ben,240,100 *dev,360,100 finn,440,165 ada,520,100 *cleo,550,230 ms_owl,650,165 *hana,730,100
Hard 69; par 9; door 260; hooks 330,470 450,440 580,400 *710,430 830,460; desks hana,300,100 cleo,380,165 *dev,460,230 ms_owl,500,100 finn,630,230 elif,650,100 *ada,810,100
Hard 70; par 9; door 680; hooks 140,400 300,430 400,440 520,390 *750,460; desks dev,210,100 *hana,310,100 ms_owl,390,165 elif,470,100 *cleo,470,230 gus,570,165 *finn,650,100
Hard 71; par 9; door 330; hooks 140,430 440,440 570,400 *680,420 800,460; desks cleo,210,100 ms_owl,310,100 dev,400,165 *ada,480,230 hana,540,100 finn,620,165 *ben,700,100
Hard 72; par 9; door 520; hooks 140,410 *270,430 370,420 490,440 600,470; desks *ben,240,165 cleo,320,230 ada,420,100 ms_owl,470,230 finn,550,165 *elif,630,100 *dev,750,100
Hard 73; par 9; door 610; hooks 140,400 240,430 390,410 530,420 *700,450; desks *ben,210,100 gus,300,165 hana,380,100 *dev,410,230 elif,510,165 ada,600,100 ms_owl,740,100
Hard 74; par 9; door 760; hooks 230,450 330,440 530,410 660,420 *850,460; desks gus,240,100 *cleo,390,100 ben,470,165 ada,560,100 *finn,570,230 ms_owl,670,165 *dev,750,100
Hard 75; par 9; door 640; hooks 140,430 340,450 540,400 *650,390 820,440; desks hana,220,100 *ada,320,100 finn,400,165 elif,490,100 *gus,490,230 dev,600,165 ms_owl,750,100
Hard 76; par 9; door 270; hooks *230,450 380,460 540,470 690,430 860,440; desks *dev,230,100 hana,350,165 *elif,460,165 ada,550,230 ben,580,100 *gus,660,165 ms_owl,760,100
Hard 77; par 9; door 600; hooks 140,390 250,450 430,430 590,410 *720,440; desks dev,200,100 *finn,300,165 ada,390,100 cleo,420,230 *elif,500,165 ms_owl,600,165 ben,740,100
Hard 78; par 9; door 740; hooks 140,470 380,390 480,430 600,420 *780,440; desks ms_owl,210,100 *ada,370,100 dev,450,165 *cleo,540,230 gus,550,100 hana,640,165 *ben,720,100
Hard 79; par 9; door 750; hooks 170,450 340,400 450,410 610,430 *850,470; desks gus,210,100 *dev,360,100 ms_owl,440,165 cleo,530,100 *ben,540,230 elif,650,165 finn,730,100
Hard 80; par 9; door 270; hooks 200,410 390,390 550,450 *660,400 810,440; desks ada,260,100 *dev,360,165 *cleo,450,230 ben,500,100 hana,580,165 *elif,670,100 ms_owl,770,100
Hard 81; par 10; door 850; hooks 170,410 270,390 500,420 *610,430 760,470; desks gus,220,100 dev,320,100 *elif,410,165 hana,490,100 ms_owl,490,230 cleo,570,165 *ben,670,100
Hard 82; par 10; door 260; hooks 290,430 480,440 640,470 *760,460 860,450; desks ms_owl,280,100 finn,390,165 *ben,470,230 hana,480,100 *ada,590,100 *elif,670,165 cleo,790,100
Hard 83; par 10; door 600; hooks 180,400 320,390 480,470 580,440 *770,460; desks hana,230,100 *ben,320,165 elif,400,100 gus,440,230 *finn,530,165 ms_owl,630,165 dev,750,100
Hard 84; par 10; door 680; hooks 160,460 *320,410 430,390 670,440 810,470; desks *elif,210,100 *ada,350,165 ms_owl,430,100 finn,440,230 *hana,550,230 dev,660,165 gus,750,100
Hard 85; par 10; door 220; hooks 240,460 420,420 550,390 *700,430 860,470; desks ben,260,100 hana,350,165 *cleo,450,230 ms_owl,580,230 ada,590,100 dev,670,165 *gus,790,100
Hard 86; par 10; door 690; hooks 210,470 *330,440 480,410 650,460 790,430; desks *ben,260,100 *ada,390,165 elif,470,100 dev,470,230 *finn,580,230 ms_owl,660,165 gus,770,100
Hard 87; par 10; door 220; hooks 230,460 460,440 640,390 *740,420 840,450; desks cleo,270,100 dev,370,165 *hana,460,230 gus,580,100 ms_owl,580,230 ada,660,165 *finn,780,100
Hard 88; par 10; door 250; hooks 250,440 420,460 550,410 *670,400 830,450; desks dev,280,100 hana,360,165 *finn,460,230 elif,580,100 ms_owl,580,230 *ben,660,165 *cleo,790,100
Hard 89; par 10; door 640; hooks 170,420 *280,400 400,430 540,450 650,410; desks *ben,210,100 elif,320,165 dev,400,100 ms_owl,400,230 *cleo,510,230 finn,590,165 hana,670,100
Hard 90; par 10; door 670; hooks 150,470 *290,440 420,420 590,450 710,430; desks *finn,230,100 elif,350,165 gus,430,100 ms_owl,430,230 *hana,550,230 dev,630,165 *ada,740,100
Hard 91; par 10; door 190; hooks 210,430 390,420 520,400 *700,440 800,470; desks dev,260,100 cleo,340,165 *elif,420,230 hana,540,100 ms_owl,540,230 ben,620,165 *finn,750,100
Hard 92; par 10; door 650; hooks 180,450 *320,410 420,390 530,430 800,470; desks *gus,260,100 *cleo,360,165 ms_owl,440,100 ben,540,100 *hana,540,230 finn,620,165 dev,740,100
Hard 93; par 10; door 110; hooks *310,460 420,450 550,390 680,430 860,470; desks elif,330,165 *hana,450,100 ada,450,230 ben,590,230 *dev,600,100 cleo,680,165 ms_owl,760,100
Hard 94; par 10; door 630; hooks 210,470 490,440 590,450 740,420 *860,460; desks *ada,280,100 *finn,390,165 gus,470,100 cleo,470,230 ms_owl,570,230 *ben,590,100 dev,790,100
Hard 95; par 10; door 240; hooks 290,440 400,400 600,470 *730,420 830,450; desks dev,270,100 ben,350,165 *finn,480,230 gus,580,100 ms_owl,580,230 ada,660,165 *cleo,790,100
Hard 96; par 10; door 230; hooks 220,460 430,410 600,430 *720,440 840,470; desks *hana,240,100 dev,360,165 *finn,440,230 gus,580,100 ms_owl,580,230 elif,660,165 *cleo,780,100
Hard 97; par 10; door 610; hooks 140,420 320,430 450,460 550,410 *790,470; desks dev,210,100 *gus,310,165 ada,390,100 cleo,440,230 *hana,520,165 ms_owl,620,165 ben,760,100
Hard 98; par 10; door 230; hooks *140,470 270,450 410,460 670,430 800,440; desks ada,340,165 *elif,440,100 gus,450,230 finn,550,100 ms_owl,550,230 *dev,630,165 *ben,740,100
Hard 99; par 10; door 400; hooks 230,430 340,410 450,460 *670,390 860,400; desks *elif,250,100 dev,370,100 finn,450,165 *ada,530,230 ben,580,100 gus,660,165 ms_owl,740,100
Hard 100; par 10; door 880; hooks 380,420 500,440 610,460 *710,450 860,470; desks *cleo,230,100 hana,420,100 ms_owl,460,230 *ada,590,230 dev,600,100 *finn,680,165 gus,760,100
