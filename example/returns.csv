shop,grain,date,kg
Amba,rice,2026-02-02,375
Amba,rice,2026-02-03,415
Amba,rice,2026-02-04,290
Amba,rice,2026-02-05,475
Amba,rice,2026-02-06,530
Amba,rice,2026-02-07,320
Amba,rice,2026-02-09,280
Amba,rice,2026-02-10,265
Amba,rice,2026-02-11,235
Amba,rice,2026-02-12,480
Amba,rice,2026-02-13,575
Amba,rice,2026-02-14,410
Amba,rice,2026-02-16,260
Amba,rice,2026-02-17,365
Amba,rice,2026-02-18,555
Amba,rice,2026-02-19,565
Amba,rice,2026-02-20,455
Amba,rice,2026-02-21,400
Amba,rice,2026-02-23,335
Amba,rice,2026-02-24,290
Amba,rice,2026-02-25,390
Amba,rice,2026-02-26,360
Amba,rice,2026-02-27,240
Amba,rice,2026-02-28,390
Belur,rice,2026-02-02,345
Belur,rice,2026-02-03,485
Belur,rice,2026-02-04,495
Belur,rice,2026-02-05,605
Belur,rice,2026-02-06,405
Belur,rice,2026-02-07,500
Belur,rice,2026-02-09,510
Belur,rice,2026-02-10,325
Belur,rice,2026-02-11,370
Belur,rice,2026-02-12,420
Belur,rice,2026-02-13,390
Belur,rice,2026-02-14,250
Belur,rice,2026-02-16,275
Belur,rice,2026-02-17,250
Belur,rice,2026-02-18,520
Belur,rice,2026-02-19,625
Belur,rice,2026-02-20,400
Belur,rice,2026-02-21,555
Belur,rice,2026-02-23,565
Belur,rice,2026-02-24,525
Belur,rice,2026-02-25,440
Belur,rice,2026-02-26,315
Belur,rice,2026-02-27,350
Belur,rice,2026-02-28,265
Chandor,rice,2026-02-02,240
Chandor,rice,2026-02-03,250
Chandor,rice,2026-02-04,450
Chandor,rice,2026-02-05,275
Chandor,rice,2026-02-06,405
Chandor,rice,2026-02-07,430
Chandor,rice,2026-02-09,235
Chandor,rice,2026-02-10,430
Chandor,rice,2026-02-11,405
Chandor,rice,2026-02-12,430
Chandor,rice,2026-02-13,320
Chandor,rice,2026-02-14,485
Chandor,rice,2026-02-16,620
Chandor,rice,2026-02-17,270
Chandor,rice,2026-02-18,410
Chandor,rice,2026-02-19,620
Chandor,rice,2026-02-20,345
Chandor,rice,2026-02-21,505
Chandor,rice,2026-02-23,410
Chandor,rice,2026-02-24,310
Chandor,rice,2026-02-25,385
Chandor,rice,2026-02-26,465
Chandor,rice,2026-02-27,605
Chandor,rice,2026-02-28,325
Devli,rice,2026-02-02,570
Devli,rice,2026-02-03,535
Devli,rice,2026-02-04,595
Devli,rice,2026-02-05,380
Devli,rice,2026-02-06,430
Devli,rice,2026-02-07,245
Devli,rice,2026-02-09,300
Devli,rice,2026-02-10,560
Devli,rice,2026-02-11,410
Devli,rice,2026-02-12,485
Devli,rice,2026-02-13,350
Devli,rice,2026-02-14,530
Devli,rice,2026-02-16,350
Devli,rice,2026-02-17,375
Devli,rice,2026-02-18,505
Devli,rice,2026-02-19,485
Devli,rice,2026-02-20,535
Devli,rice,2026-02-21,245
Devli,rice,2026-02-23,365
Devli,rice,2026-02-24,490
Devli,rice,2026-02-25,505
Devli,rice,2026-02-26,380
Devli,rice,2026-02-27,495
Devli,rice,2026-02-28,360
Erandol,rice,2026-02-02,355
Erandol,rice,2026-02-03,590
Erandol,rice,2026-02-04,330
Erandol,rice,2026-02-05,440
Erandol,rice,2026-02-06,410
Erandol,rice,2026-02-07,525
Erandol,rice,2026-02-09,425
Erandol,rice,2026-02-10,490
Erandol,rice,2026-02-11,560
Erandol,rice,2026-02-12,360
Erandol,rice,2026-02-13,395
Erandol,rice,2026-02-14,440
Erandol,rice,2026-02-16,475
Erandol,rice,2026-02-17,540
Erandol,rice,2026-02-18,270
Erandol,rice,2026-02-19,400
Erandol,rice,2026-02-20,625
Erandol,rice,2026-02-21,345
Erandol,rice,2026-02-23,250
Erandol,rice,2026-02-24,475
Erandol,rice,2026-02-25,620
Erandol,rice,2026-02-26,305
Erandol,rice,2026-02-27,395
Erandol,rice,2026-02-28,260
Gokul,rice,2026-02-02,420
Gokul,rice,2026-02-03,420
Gokul,rice,2026-02-04,420
Gokul,rice,2026-02-05,420
Gokul,rice,2026-02-06,420
Gokul,rice,2026-02-07,420
Gokul,rice,2026-02-09,420
Gokul,rice,2026-02-10,420
Gokul,rice,2026-02-11,420
Gokul,rice,2026-02-12,420
Gokul,rice,2026-02-13,420
Gokul,rice,2026-02-14,420
Gokul,rice,2026-02-16,420
Gokul,rice,2026-02-17,420
Gokul,rice,2026-02-18,420
Gokul,rice,2026-02-19,420
Gokul,rice,2026-02-20,420
Gokul,rice,2026-02-21,420
Gokul,rice,2026-02-23,420
Gokul,rice,2026-02-24,420
Gokul,rice,2026-02-25,420
Gokul,rice,2026-02-26,420
Gokul,rice,2026-02-27,420
Gokul,rice,2026-02-28,420
Harda,rice,2026-02-02,325
Harda,rice,2026-02-03,335
Harda,rice,2026-02-04,320
Harda,rice,2026-02-05,430
Harda,rice,2026-02-06,540
Harda,rice,2026-02-07,440
Harda,rice,2026-02-09,390
Harda,rice,2026-02-10,570
Harda,rice,2026-02-11,225
Harda,rice,2026-02-12,330
Harda,rice,2026-02-13,225
Harda,rice,2026-02-14,420
Harda,rice,2026-02-16,300
Harda,rice,2026-02-17,570
Harda,rice,2026-02-18,295
Harda,rice,2026-02-19,535
Harda,rice,2026-02-20,605
Harda,rice,2026-02-21,530
Harda,rice,2026-02-23,560
Harda,rice,2026-02-24,270
Harda,rice,2026-02-25,555
Harda,rice,2026-02-26,380
Harda,rice,2026-02-27,485
Harda,rice,2026-02-28,410
Indapur,rice,2026-02-02,385
Indapur,rice,2026-02-03,605
Indapur,rice,2026-02-04,455
Indapur,rice,2026-02-05,440
Indapur,rice,2026-02-06,310
Indapur,rice,2026-02-07,500
Indapur,rice,2026-02-09,275
Indapur,rice,2026-02-10,610
Indapur,rice,2026-02-11,315
Indapur,rice,2026-02-12,620
Indapur,rice,2026-02-13,335
Indapur,rice,2026-02-14,405
Indapur,rice,2026-02-16,460
Indapur,rice,2026-02-17,350
Indapur,rice,2026-02-18,590
Indapur,rice,2026-02-19,445
Indapur,rice,2026-02-20,620
Indapur,rice,2026-02-21,280
Indapur,rice,2026-02-23,270
Indapur,rice,2026-02-24,480
Indapur,rice,2026-02-25,335
Indapur,rice,2026-02-26,435
Indapur,rice,2026-02-27,460
Indapur,rice,2026-02-28,430
Jalna,rice,2026-02-02,620
Jalna,rice,2026-02-03,415
Jalna,rice,2026-02-04,480
Jalna,rice,2026-02-05,605
Jalna,rice,2026-02-06,375
Jalna,rice,2026-02-07,535
Jalna,rice,2026-02-09,365
Jalna,rice,2026-02-10,420
Jalna,rice,2026-02-11,460
Jalna,rice,2026-02-12,370
Jalna,rice,2026-02-13,430
Jalna,rice,2026-02-14,565
Jalna,rice,2026-02-16,625
Jalna,rice,2026-02-17,560
Jalna,rice,2026-02-18,510
Jalna,rice,2026-02-19,480
Jalna,rice,2026-02-20,545
Jalna,rice,2026-02-21,480
Jalna,rice,2026-02-23,425
Jalna,rice,2026-02-24,405
Jalna,rice,2026-02-25,505
Jalna,rice,2026-02-26,485
Jalna,rice,2026-02-27,600
Jalna,rice,2026-02-28,230
Amba,rice,2026-03-02,395
Amba,rice,2026-03-03,345
Amba,rice,2026-03-04,0
Amba,rice,2026-03-05,330
Amba,rice,2026-03-06,420
Amba,rice,2026-03-07,410
Amba,rice,2026-03-09,625
Amba,rice,2026-03-10,460
Amba,rice,2026-03-11,280
Amba,rice,2026-03-12,610
Amba,rice,2026-03-13,440
Amba,rice,2026-03-14,470
Amba,rice,2026-03-16,545
Amba,rice,2026-03-17,380
Amba,rice,2026-03-18,335
Amba,rice,2026-03-19,380
Amba,rice,2026-03-20,525
Amba,rice,2026-03-21,400
Amba,rice,2026-03-23,280
Amba,rice,2026-03-24,575
Amba,rice,2026-03-25,415
Amba,rice,2026-03-26,225
Amba,rice,2026-03-27,410
Amba,rice,2026-03-28,590
Amba,rice,2026-03-30,420
Amba,rice,2026-03-31,550
Belur,rice,2026-03-02,485
Belur,rice,2026-03-03,350
Belur,rice,2026-03-04,0
Belur,rice,2026-03-05,625
Belur,rice,2026-03-06,505
Belur,rice,2026-03-07,400
Belur,rice,2026-03-09,340
Belur,rice,2026-03-10,450
Belur,rice,2026-03-11,500
Belur,rice,2026-03-12,600
Belur,rice,2026-03-13,430
Belur,rice,2026-03-14,580
Belur,rice,2026-03-16,275
Belur,rice,2026-03-17,250
Belur,rice,2026-03-18,520
Belur,rice,2026-03-19,625
Belur,rice,2026-03-20,400
Belur,rice,2026-03-21,555
Belur,rice,2026-03-23,565
Belur,rice,2026-03-24,525
Belur,rice,2026-03-25,440
Belur,rice,2026-03-26,315
Belur,rice,2026-03-27,350
Belur,rice,2026-03-28,265
Belur,rice,2026-03-30,410
Belur,rice,2026-03-31,515
Chandor,rice,2026-03-02,435
Chandor,rice,2026-03-03,590
Chandor,rice,2026-03-04,0
Chandor,rice,2026-03-05,230
Chandor,rice,2026-03-06,455
Chandor,rice,2026-03-07,250
Chandor,rice,2026-03-09,515
Chandor,rice,2026-03-10,330
Chandor,rice,2026-03-11,455
Chandor,rice,2026-03-12,455
Chandor,rice,2026-03-13,410
Chandor,rice,2026-03-14,590
Chandor,rice,2026-03-16,285
Chandor,rice,2026-03-17,505
Chandor,rice,2026-03-18,355
Chandor,rice,2026-03-19,495
Chandor,rice,2026-03-20,355
Chandor,rice,2026-03-21,295
Chandor,rice,2026-03-23,260
Chandor,rice,2026-03-24,260
Chandor,rice,2026-03-25,260
Chandor,rice,2026-03-26,330
Chandor,rice,2026-03-27,605
Chandor,rice,2026-03-28,320
Chandor,rice,2026-03-30,610
Chandor,rice,2026-03-31,250
Devli,rice,2026-03-02,400
Devli,rice,2026-03-03,405
Devli,rice,2026-03-04,0
Devli,rice,2026-03-05,410
Devli,rice,2026-03-06,410
Devli,rice,2026-03-07,405
Devli,rice,2026-03-09,410
Devli,rice,2026-03-10,410
Devli,rice,2026-03-11,405
Devli,rice,2026-03-12,410
Devli,rice,2026-03-13,415
Devli,rice,2026-03-14,400
Devli,rice,2026-03-16,415
Devli,rice,2026-03-17,430
Devli,rice,2026-03-18,415
Devli,rice,2026-03-19,415
Devli,rice,2026-03-20,430
Devli,rice,2026-03-21,415
Devli,rice,2026-03-23,410
Devli,rice,2026-03-24,405
Devli,rice,2026-03-25,415
Devli,rice,2026-03-26,410
Devli,rice,2026-03-27,410
Devli,rice,2026-03-28,400
Devli,rice,2026-03-30,405
Devli,rice,2026-03-31,410
Erandol,rice,2026-03-02,330
Erandol,rice,2026-03-03,520
Erandol,rice,2026-03-04,0
Erandol,rice,2026-03-05,585
Erandol,rice,2026-03-06,525
Erandol,rice,2026-03-07,480
Erandol,rice,2026-03-09,470
Erandol,rice,2026-03-10,360
Erandol,rice,2026-03-11,225
Erandol,rice,2026-03-12,360
Erandol,rice,2026-03-13,325
Erandol,rice,2026-03-14,230
Erandol,rice,2026-03-16,615
Erandol,rice,2026-03-17,385
Erandol,rice,2026-03-18,295
Erandol,rice,2026-03-19,475
Erandol,rice,2026-03-20,465
Erandol,rice,2026-03-21,365
Erandol,rice,2026-03-23,575
Erandol,rice,2026-03-24,255
Erandol,rice,2026-03-25,350
Erandol,rice,2026-03-26,325
Erandol,rice,2026-03-27,610
Erandol,rice,2026-03-28,435
Erandol,rice,2026-03-30,580
Erandol,rice,2026-03-31,525
Gokul,rice,2026-03-02,420
Gokul,rice,2026-03-03,420
Gokul,rice,2026-03-04,0
Gokul,rice,2026-03-05,420
Gokul,rice,2026-03-06,420
Gokul,rice,2026-03-07,420
Gokul,rice,2026-03-09,420
Gokul,rice,2026-03-10,420
Gokul,rice,2026-03-11,420
Gokul,rice,2026-03-12,420
Gokul,rice,2026-03-13,420
Gokul,rice,2026-03-14,420
Gokul,rice,2026-03-16,420
Gokul,rice,2026-03-17,420
Gokul,rice,2026-03-18,420
Gokul,rice,2026-03-19,420
Gokul,rice,2026-03-20,420
Gokul,rice,2026-03-21,420
Gokul,rice,2026-03-23,420
Gokul,rice,2026-03-24,420
Gokul,rice,2026-03-25,420
Gokul,rice,2026-03-26,420
Gokul,rice,2026-03-27,420
Gokul,rice,2026-03-28,420
Gokul,rice,2026-03-30,420
Gokul,rice,2026-03-31,420
Harda,rice,2026-03-02,450
Harda,rice,2026-03-03,370
Harda,rice,2026-03-04,0
Harda,rice,2026-03-05,340
Harda,rice,2026-03-06,625
Harda,rice,2026-03-07,225
Harda,rice,2026-03-09,0
Harda,rice,2026-03-10,0
Harda,rice,2026-03-11,0
Harda,rice,2026-03-12,0
Harda,rice,2026-03-13,0
Harda,rice,2026-03-14,0
Harda,rice,2026-03-16,255
Harda,rice,2026-03-17,615
Harda,rice,2026-03-18,425
Harda,rice,2026-03-19,570
Harda,rice,2026-03-20,520
Harda,rice,2026-03-21,585
Harda,rice,2026-03-23,420
Harda,rice,2026-03-24,545
Harda,rice,2026-03-25,505
Harda,rice,2026-03-26,615
Harda,rice,2026-03-27,620
Harda,rice,2026-03-28,505
Harda,rice,2026-03-30,475
Harda,rice,2026-03-31,315
Indapur,rice,2026-03-02,335
Indapur,rice,2026-03-03,415
Indapur,rice,2026-03-04,0
Indapur,rice,2026-03-05,235
Indapur,rice,2026-03-06,610
Indapur,rice,2026-03-07,235
Indapur,rice,2026-03-09,0
Indapur,rice,2026-03-10,0
Indapur,rice,2026-03-11,0
Indapur,rice,2026-03-12,0
Indapur,rice,2026-03-13,0
Indapur,rice,2026-03-14,0
Indapur,rice,2026-03-16,560
Indapur,rice,2026-03-17,280
Indapur,rice,2026-03-18,450
Indapur,rice,2026-03-19,285
Indapur,rice,2026-03-20,325
Indapur,rice,2026-03-21,340
Indapur,rice,2026-03-23,595
Indapur,rice,2026-03-24,540
Indapur,rice,2026-03-25,590
Indapur,rice,2026-03-26,270
Indapur,rice,2026-03-27,295
Indapur,rice,2026-03-28,335
Indapur,rice,2026-03-30,530
Indapur,rice,2026-03-31,365
Jalna,rice,2026-03-02,385
Jalna,rice,2026-03-03,340
Jalna,rice,2026-03-04,0
Jalna,rice,2026-03-05,570
Jalna,rice,2026-03-06,515
Jalna,rice,2026-03-07,580
Jalna,rice,2026-03-09,615
Jalna,rice,2026-03-10,455
Jalna,rice,2026-03-11,480
Jalna,rice,2026-03-12,470
Jalna,rice,2026-03-13,620
Jalna,rice,2026-03-14,240
Jalna,rice,2026-03-16,320
Jalna,rice,2026-03-17,550
Jalna,rice,2026-03-18,265
Jalna,rice,2026-03-19,515
Jalna,rice,2026-03-20,625
Jalna,rice,2026-03-21,445
Jalna,rice,2026-03-23,610
Jalna,rice,2026-03-24,420
Jalna,rice,2026-03-25,280
Jalna,rice,2026-03-26,390
Jalna,rice,2026-03-27,530
Jalna,rice,2026-03-28,365
Jalna,rice,2026-03-30,530
Jalna,rice,2026-03-31,610
