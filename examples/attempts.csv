time,message_id,recipient,customer,status,reply
2027-01-07T09:00:00Z,m0,ann0@yahoo.com,birch,deferred,421 4.7.0 [TSS04] Messages from 192.0.2.230 temporarily deferred due to unexpected volume
2027-01-07T10:00:00Z,m0,ann0@yahoo.com,birch,deferred,421 4.7.0 [TSS04] Messages from 192.0.2.194 temporarily deferred due to unexpected volume
2027-01-07T11:00:00Z,m0,ann0@yahoo.com,birch,delivered,250 2.0.0 OK qc9e9c6167
2027-01-07T09:00:00Z,m1,ann1@outlook.com,acme,delivered,250 2.0.0 OK qb2221a587
2027-01-07T09:00:00Z,m2,bob2@yahoo.com,cobalt,bounced,"554 Mail from cobalt is on hold, see https://help.example/q8a9a021e7"
2027-01-07T09:00:00Z,m3,bob3@yahoo.com,dune,delivered,250 2.0.0 OK qf06d3fef7
2027-01-07T09:00:00Z,m4,bob4@outlook.com,birch,delivered,250 2.0.0 OK q6a8ac4ba7
2027-01-07T09:00:00Z,m5,carla5@yahoo.com,birch,deferred,421 4.7.0 [TSS04] Messages from 192.0.2.216 temporarily deferred due to unexpected volume
2027-01-07T10:00:00Z,m5,carla5@yahoo.com,birch,deferred,421 4.7.0 [TSS04] Messages from 192.0.2.97 temporarily deferred due to unexpected volume
2027-01-07T11:00:00Z,m5,carla5@yahoo.com,birch,delivered,250 2.0.0 OK q4da98f1d7
2027-01-07T09:01:00Z,m6,dmitri6@yahoo.com,dune,delivered,250 2.0.0 OK q6a107b757
2027-01-07T09:01:00Z,m7,carla7@yahoo.com,cobalt,deferred,421 4.7.0 [TSS04] Messages from 192.0.2.55 temporarily deferred due to unexpected volume
2027-01-07T10:01:00Z,m7,carla7@yahoo.com,cobalt,deferred,421 4.7.0 [TSS04] Messages from 192.0.2.83 temporarily deferred due to unexpected volume
2027-01-07T11:01:00Z,m7,carla7@yahoo.com,cobalt,deferred,421 4.7.0 [TSS04] Messages from 192.0.2.201 temporarily deferred due to unexpected volume
2027-01-07T12:01:00Z,m7,carla7@yahoo.com,cobalt,delivered,250 2.0.0 OK q5eda92d87
2027-01-07T09:01:00Z,m8,ann8@outlook.com,acme,bounced,550 5.7.1 Messages from [192.0.2.201] weren't sent. Your network is on our block list (S3150)
2027-01-07T09:01:00Z,m9,eve9@gmail.com,birch,bounced,"550-5.1.1 The email account that you tried to reach does
550 5.1.1 not exist: <eve9@gmail.com> q326324d7 - gsmtp"
2027-01-07T09:01:00Z,m10,eve10@outlook.com,birch,bounced,550 5.7.1 Messages from [192.0.2.180] weren't sent. Your network is on our block list (S3150)
2027-01-07T09:01:00Z,m11,eve11@outlook.com,dune,delivered,250 2.0.0 OK qf463b3377
2027-01-07T09:02:00Z,m12,ann12@outlook.com,birch,bounced,550 5.7.1 Messages from [192.0.2.102] weren't sent. Your network is on our block list (S3150)
2027-01-07T09:02:00Z,m13,carla13@outlook.com,dune,bounced,550 5.7.1 Messages from [192.0.2.169] weren't sent. Your network is on our block list (S3150)
2027-01-07T09:02:00Z,m14,ann14@yahoo.com,dune,delivered,250 2.0.0 OK q1773308c7
2027-01-07T09:02:00Z,m15,ann15@yahoo.com,acme,deferred,421 4.7.0 [TSS04] Messages from 192.0.2.7 temporarily deferred due to unexpected volume
2027-01-07T10:02:00Z,m15,ann15@yahoo.com,acme,delivered,250 2.0.0 OK qc10faa407
2027-01-07T09:02:00Z,m16,ann16@outlook.com,birch,delivered,250 2.0.0 OK q4155d7ef7
2027-01-07T09:02:00Z,m17,carla17@yahoo.com,cobalt,bounced,"554 Mail from cobalt is on hold, see https://help.example/q57e54acc7"
2027-01-07T09:03:00Z,m18,ann18@outlook.com,birch,bounced,550 5.7.1 Messages from [192.0.2.107] weren't sent. Your network is on our block list (S3150)
2027-01-07T09:03:00Z,m19,bob19@gmail.com,dune,delivered,250 2.0.0 OK q2904acec7
2027-01-07T09:03:00Z,m20,bob20@yahoo.com,dune,delivered,250 2.0.0 OK q861e02ec7
2027-01-07T09:03:00Z,m21,eve21@yahoo.com,dune,delivered,250 2.0.0 OK q202cc8287
2027-01-07T09:03:00Z,m22,ann22@outlook.com,acme,delivered,250 2.0.0 OK q6a8a43ef7
2027-01-07T09:03:00Z,m23,eve23@gmail.com,birch,delivered,250 2.0.0 OK qf652d0087
2027-01-07T09:04:00Z,m24,eve24@yahoo.com,birch,delivered,250 2.0.0 OK qac954ab57
2027-01-07T09:04:00Z,m25,ann25@outlook.com,birch,bounced,"554 Mail from birch is on hold, see https://help.example/qdf2296507"
2027-01-07T09:04:00Z,m26,bob26@gmail.com,cobalt,delivered,250 2.0.0 OK qc85f0d467
2027-01-07T09:04:00Z,m27,bob27@outlook.com,cobalt,bounced,550 5.7.1 Messages from [192.0.2.194] weren't sent. Your network is on our block list (S3150)
2027-01-07T09:04:00Z,m28,eve28@yahoo.com,cobalt,delivered,250 2.0.0 OK q15ad9a9d7
2027-01-07T09:04:00Z,m29,eve29@gmail.com,birch,bounced,"550-5.1.1 The email account that you tried to reach does
550 5.1.1 not exist: <eve29@gmail.com> qc25570357 - gsmtp"
2027-01-07T09:05:00Z,m30,carla30@outlook.com,cobalt,bounced,550 5.7.1 Messages from [192.0.2.120] weren't sent. Your network is on our block list (S3150)
2027-01-07T09:05:00Z,m31,eve31@gmail.com,dune,bounced,550 5.1.1 <news@dune.example>: Sender address rejected: User unknown
2027-01-07T09:05:00Z,m32,ann32@outlook.com,birch,delivered,250 2.0.0 OK q394553537
2027-01-07T09:05:00Z,m33,carla33@outlook.com,cobalt,delivered,250 2.0.0 OK qc979cb067
2027-01-07T09:05:00Z,m34,eve34@gmail.com,cobalt,delivered,250 2.0.0 OK qe2934bf17
2027-01-07T09:05:00Z,m35,eve35@gmail.com,birch,delivered,250 2.0.0 OK q3dcdb8567
2027-01-07T09:06:00Z,m36,dmitri36@outlook.com,acme,delivered,250 2.0.0 OK qb62c228e7
2027-01-07T09:06:00Z,m37,bob37@gmail.com,cobalt,bounced,"554 Mail from cobalt is on hold, see https://help.example/qb9fad67e7"
2027-01-07T09:06:00Z,m38,carla38@outlook.com,dune,bounced,550 5.7.1 Messages from [192.0.2.162] weren't sent. Your network is on our block list (S3150)
2027-01-07T09:06:00Z,m39,carla39@gmail.com,dune,delivered,250 2.0.0 OK q8afc5bee7
2027-01-07T09:06:00Z,m40,bob40@outlook.com,cobalt,delivered,250 2.0.0 OK q47e1a38b7
2027-01-07T09:06:00Z,m41,eve41@gmail.com,dune,delivered,250 2.0.0 OK q4e896a657
2027-01-07T09:07:00Z,m42,carla42@gmail.com,cobalt,delivered,250 2.0.0 OK q3eefe7347
2027-01-07T09:07:00Z,m43,eve43@yahoo.com,acme,bounced,550 5.1.1 <news@acme.example>: Sender address rejected: User unknown
2027-01-07T09:07:00Z,m44,ann44@yahoo.com,cobalt,deferred,452 4.2.2 <ann44@yahoo.com>: mailbox is full
2027-01-07T10:07:00Z,m44,ann44@yahoo.com,cobalt,deferred,452 4.2.2 <ann44@yahoo.com>: mailbox is full
2027-01-07T11:07:00Z,m44,ann44@yahoo.com,cobalt,expired,
2027-01-07T09:07:00Z,m45,bob45@yahoo.com,acme,deferred,421 4.7.0 [TSS04] Messages from 192.0.2.72 temporarily deferred due to unexpected volume
2027-01-07T10:07:00Z,m45,bob45@yahoo.com,acme,delivered,250 2.0.0 OK qd2511c387
2027-01-07T09:07:00Z,m46,eve46@gmail.com,cobalt,delivered,250 2.0.0 OK q34ecf2ed7
2027-01-07T09:07:00Z,m47,eve47@outlook.com,acme,delivered,250 2.0.0 OK qb0894f5a7
2027-01-07T09:08:00Z,m48,dmitri48@outlook.com,birch,delivered,250 2.0.0 OK qc71c5cf17
2027-01-07T09:08:00Z,m49,eve49@outlook.com,dune,bounced,550 5.7.1 Messages from [192.0.2.232] weren't sent. Your network is on our block list (S3150)
2027-01-07T09:08:00Z,m50,carla50@outlook.com,acme,bounced,550 5.7.1 Messages from [192.0.2.12] weren't sent. Your network is on our block list (S3150)
2027-01-07T09:08:00Z,m51,ann51@yahoo.com,dune,deferred,421 4.7.0 [TSS04] Messages from 192.0.2.70 temporarily deferred due to unexpected volume
2027-01-07T10:08:00Z,m51,ann51@yahoo.com,dune,deferred,421 4.7.0 [TSS04] Messages from 192.0.2.64 temporarily deferred due to unexpected volume
2027-01-07T11:08:00Z,m51,ann51@yahoo.com,dune,delivered,250 2.0.0 OK q237475e17
2027-01-07T09:08:00Z,m52,eve52@outlook.com,cobalt,bounced,550 5.7.1 Messages from [192.0.2.45] weren't sent. Your network is on our block list (S3150)
2027-01-07T09:08:00Z,m53,ann53@outlook.com,birch,bounced,550 5.7.1 Messages from [192.0.2.224] weren't sent. Your network is on our block list (S3150)
2027-01-07T09:09:00Z,m54,carla54@gmail.com,birch,delivered,250 2.0.0 OK q6988f6687
2027-01-07T09:09:00Z,m55,bob55@yahoo.com,cobalt,deferred,421 4.7.0 [TSS04] Messages from 192.0.2.188 temporarily deferred due to unexpected volume
2027-01-07T10:09:00Z,m55,bob55@yahoo.com,cobalt,delivered,250 2.0.0 OK q28d2e08e7
2027-01-07T09:09:00Z,m56,carla56@outlook.com,cobalt,delivered,250 2.0.0 OK q9836404c7
2027-01-07T09:09:00Z,m57,eve57@yahoo.com,acme,delivered,250 2.0.0 OK q91cbe3867
2027-01-07T09:09:00Z,m58,dmitri58@yahoo.com,dune,delivered,250 2.0.0 OK qbada79477
2027-01-07T09:09:00Z,m59,ann59@outlook.com,acme,bounced,550 5.7.1 Messages from [192.0.2.42] weren't sent. Your network is on our block list (S3150)
2027-01-07T09:10:00Z,m60,ann60@yahoo.com,birch,delivered,250 2.0.0 OK qcd7e80a27
2027-01-07T09:10:00Z,m61,carla61@gmail.com,dune,delivered,250 2.0.0 OK q36469fab7
2027-01-07T09:10:00Z,m62,eve62@yahoo.com,dune,delivered,250 2.0.0 OK qbfe4440e7
2027-01-07T09:10:00Z,m63,dmitri63@yahoo.com,birch,delivered,250 2.0.0 OK q42a95d357
2027-01-07T09:10:00Z,m64,bob64@outlook.com,birch,delivered,250 2.0.0 OK qaefba2ae7
2027-01-07T09:10:00Z,m65,carla65@yahoo.com,birch,delivered,250 2.0.0 OK q621d17337
2027-01-07T09:11:00Z,m66,ann66@gmail.com,cobalt,delivered,250 2.0.0 OK qf706a8327
2027-01-07T09:11:00Z,m67,carla67@yahoo.com,acme,delivered,250 2.0.0 OK q8744d3c07
2027-01-07T09:11:00Z,m68,dmitri68@gmail.com,acme,delivered,250 2.0.0 OK q56e0a2467
2027-01-07T09:11:00Z,m69,dmitri69@yahoo.com,acme,deferred,421 4.7.0 [TSS04] Messages from 192.0.2.142 temporarily deferred due to unexpected volume
2027-01-07T10:11:00Z,m69,dmitri69@yahoo.com,acme,deferred,421 4.7.0 [TSS04] Messages from 192.0.2.101 temporarily deferred due to unexpected volume
2027-01-07T11:11:00Z,m69,dmitri69@yahoo.com,acme,deferred,421 4.7.0 [TSS04] Messages from 192.0.2.236 temporarily deferred due to unexpected volume
2027-01-07T12:11:00Z,m69,dmitri69@yahoo.com,acme,delivered,250 2.0.0 OK q99d026a77
2027-01-07T09:11:00Z,m70,bob70@yahoo.com,cobalt,delivered,250 2.0.0 OK qadb555567
2027-01-07T09:11:00Z,m71,carla71@outlook.com,dune,delivered,250 2.0.0 OK qbfaf9e2f7
2027-01-07T09:12:00Z,m72,bob72@yahoo.com,dune,delivered,250 2.0.0 OK qa117511f7
2027-01-07T09:12:00Z,m73,bob73@outlook.com,dune,delivered,250 2.0.0 OK q43bbba667
2027-01-07T09:12:00Z,m74,dmitri74@gmail.com,cobalt,delivered,250 2.0.0 OK qb9e8d4d7
2027-01-07T09:12:00Z,m75,eve75@yahoo.com,acme,bounced,"554 Mail from acme is on hold, see https://help.example/qb5d28dee7"
2027-01-07T09:12:00Z,m76,carla76@outlook.com,acme,delivered,250 2.0.0 OK q44e1b8567
2027-01-07T09:12:00Z,m77,eve77@yahoo.com,acme,bounced,"554 Mail from acme is on hold, see https://help.example/qa72f66007"
2027-01-07T09:13:00Z,m78,bob78@yahoo.com,cobalt,deferred,421 4.7.0 [TSS04] Messages from 192.0.2.247 temporarily deferred due to unexpected volume
2027-01-07T10:13:00Z,m78,bob78@yahoo.com,cobalt,deferred,421 4.7.0 [TSS04] Messages from 192.0.2.132 temporarily deferred due to unexpected volume
2027-01-07T11:13:00Z,m78,bob78@yahoo.com,cobalt,delivered,250 2.0.0 OK qdde138d87
2027-01-07T09:13:00Z,m79,eve79@outlook.com,birch,delivered,250 2.0.0 OK q9f5904a67
2027-01-07T09:13:00Z,m80,bob80@outlook.com,cobalt,delivered,250 2.0.0 OK qf919cb327
2027-01-07T09:13:00Z,m81,carla81@yahoo.com,birch,delivered,250 2.0.0 OK q70d07eba7
2027-01-07T09:13:00Z,m82,bob82@outlook.com,cobalt,bounced,550 5.7.1 Messages from [192.0.2.156] weren't sent. Your network is on our block list (S3150)
2027-01-07T09:13:00Z,m83,bob83@gmail.com,acme,delivered,250 2.0.0 OK q2fcf96167
2027-01-07T09:14:00Z,m84,ann84@yahoo.com,acme,delivered,250 2.0.0 OK qd09dfa6c7
2027-01-07T09:14:00Z,m85,carla85@yahoo.com,cobalt,deferred,421 4.7.0 [TSS04] Messages from 192.0.2.48 temporarily deferred due to unexpected volume
2027-01-07T10:14:00Z,m85,carla85@yahoo.com,cobalt,deferred,421 4.7.0 [TSS04] Messages from 192.0.2.204 temporarily deferred due to unexpected volume
2027-01-07T11:14:00Z,m85,carla85@yahoo.com,cobalt,deferred,421 4.7.0 [TSS04] Messages from 192.0.2.253 temporarily deferred due to unexpected volume
2027-01-07T12:14:00Z,m85,carla85@yahoo.com,cobalt,delivered,250 2.0.0 OK q732701337
2027-01-07T09:14:00Z,m86,bob86@gmail.com,birch,delivered,250 2.0.0 OK q363f89c27
2027-01-07T09:14:00Z,m87,dmitri87@outlook.com,cobalt,bounced,550 5.1.1 <news@cobalt.example>: Sender address rejected: User unknown
2027-01-07T09:14:00Z,m88,eve88@outlook.com,cobalt,bounced,550 5.7.1 Messages from [192.0.2.204] weren't sent. Your network is on our block list (S3150)
2027-01-07T09:14:00Z,m89,bob89@yahoo.com,birch,delivered,250 2.0.0 OK q8ae63ab17
2027-01-07T09:15:00Z,m90,bob90@outlook.com,dune,bounced,550 5.7.1 Messages from [192.0.2.155] weren't sent. Your network is on our block list (S3150)
2027-01-07T09:15:00Z,m91,eve91@gmail.com,acme,bounced,"554 Mail from acme is on hold, see https://help.example/qc7e218467"
2027-01-07T09:15:00Z,m92,bob92@gmail.com,dune,delivered,250 2.0.0 OK qafd03fb97
2027-01-07T09:15:00Z,m93,carla93@outlook.com,dune,delivered,250 2.0.0 OK qf6839857
2027-01-07T09:15:00Z,m94,eve94@outlook.com,cobalt,delivered,250 2.0.0 OK q8c0354be7
2027-01-07T09:15:00Z,m95,eve95@yahoo.com,birch,delivered,250 2.0.0 OK qb89b02f97
2027-01-07T09:16:00Z,m96,ann96@gmail.com,cobalt,delivered,250 2.0.0 OK qda2770787
2027-01-07T09:16:00Z,m97,ann97@yahoo.com,acme,delivered,250 2.0.0 OK q500c48e17
2027-01-07T09:16:00Z,m98,ann98@yahoo.com,birch,delivered,250 2.0.0 OK qe1df6f917
2027-01-07T09:16:00Z,m99,eve99@yahoo.com,acme,deferred,421 4.7.0 [TSS04] Messages from 192.0.2.166 temporarily deferred due to unexpected volume
2027-01-07T10:16:00Z,m99,eve99@yahoo.com,acme,deferred,421 4.7.0 [TSS04] Messages from 192.0.2.154 temporarily deferred due to unexpected volume
2027-01-07T11:16:00Z,m99,eve99@yahoo.com,acme,delivered,250 2.0.0 OK q8c0e4a27
2027-01-07T09:16:00Z,m100,carla100@yahoo.com,acme,deferred,421 4.7.0 [TSS04] Messages from 192.0.2.194 temporarily deferred due to unexpected volume
2027-01-07T10:16:00Z,m100,carla100@yahoo.com,acme,delivered,250 2.0.0 OK qce9244cb7
2027-01-07T09:16:00Z,m101,dmitri101@gmail.com,cobalt,delivered,250 2.0.0 OK qec4c277b7
2027-01-07T09:17:00Z,m102,dmitri102@yahoo.com,dune,deferred,421 4.7.0 [TSS04] Messages from 192.0.2.229 temporarily deferred due to unexpected volume
2027-01-07T10:17:00Z,m102,dmitri102@yahoo.com,dune,deferred,421 4.7.0 [TSS04] Messages from 192.0.2.15 temporarily deferred due to unexpected volume
2027-01-07T11:17:00Z,m102,dmitri102@yahoo.com,dune,deferred,421 4.7.0 [TSS04] Messages from 192.0.2.149 temporarily deferred due to unexpected volume
2027-01-07T12:17:00Z,m102,dmitri102@yahoo.com,dune,delivered,250 2.0.0 OK qbe40f38e7
2027-01-07T09:17:00Z,m103,dmitri103@outlook.com,birch,delivered,250 2.0.0 OK qb27b4c97
2027-01-07T09:17:00Z,m104,carla104@outlook.com,cobalt,bounced,550 5.7.1 Messages from [192.0.2.166] weren't sent. Your network is on our block list (S3150)
2027-01-07T09:17:00Z,m105,ann105@yahoo.com,acme,deferred,421 4.7.0 [TSS04] Messages from 192.0.2.167 temporarily deferred due to unexpected volume
2027-01-07T10:17:00Z,m105,ann105@yahoo.com,acme,deferred,421 4.7.0 [TSS04] Messages from 192.0.2.35 temporarily deferred due to unexpected volume
2027-01-07T11:17:00Z,m105,ann105@yahoo.com,acme,deferred,421 4.7.0 [TSS04] Messages from 192.0.2.143 temporarily deferred due to unexpected volume
2027-01-07T12:17:00Z,m105,ann105@yahoo.com,acme,delivered,250 2.0.0 OK q7acd7a457
2027-01-07T09:17:00Z,m106,dmitri106@yahoo.com,cobalt,delivered,250 2.0.0 OK q2273ea387
2027-01-07T09:17:00Z,m107,carla107@yahoo.com,dune,delivered,250 2.0.0 OK qf13b76197
2027-01-07T09:18:00Z,m108,dmitri108@outlook.com,dune,bounced,"554 Mail from dune is on hold, see https://help.example/qafef1ac17"
2027-01-07T09:18:00Z,m109,bob109@gmail.com,birch,delivered,250 2.0.0 OK qcfcd69027
2027-01-07T09:18:00Z,m110,ann110@yahoo.com,cobalt,deferred,421 4.7.0 [TSS04] Messages from 192.0.2.40 temporarily deferred due to unexpected volume
2027-01-07T10:18:00Z,m110,ann110@yahoo.com,cobalt,delivered,250 2.0.0 OK qdaeb22a57
2027-01-07T09:18:00Z,m111,bob111@yahoo.com,birch,delivered,250 2.0.0 OK q7c9699207
2027-01-07T09:18:00Z,m112,eve112@gmail.com,birch,delivered,250 2.0.0 OK q73c2f6f07
2027-01-07T09:18:00Z,m113,ann113@outlook.com,birch,delivered,250 2.0.0 OK qbf2d288b7
2027-01-07T09:19:00Z,m114,dmitri114@gmail.com,dune,delivered,250 2.0.0 OK q6cf3eeea7
2027-01-07T09:19:00Z,m115,ann115@outlook.com,cobalt,bounced,550 5.7.1 Messages from [192.0.2.2] weren't sent. Your network is on our block list (S3150)
2027-01-07T09:19:00Z,m116,eve116@outlook.com,acme,delivered,250 2.0.0 OK q926c82647
2027-01-07T09:19:00Z,m117,eve117@yahoo.com,dune,delivered,250 2.0.0 OK q819e03877
2027-01-07T09:19:00Z,m118,bob118@yahoo.com,birch,deferred,421 4.7.0 [TSS04] Messages from 192.0.2.217 temporarily deferred due to unexpected volume
2027-01-07T10:19:00Z,m118,bob118@yahoo.com,birch,delivered,250 2.0.0 OK qbc735ca77
2027-01-07T09:19:00Z,m119,dmitri119@outlook.com,cobalt,bounced,550 5.7.1 Messages from [192.0.2.9] weren't sent. Your network is on our block list (S3150)
2027-01-07T09:20:00Z,m120,ann120@gmail.com,acme,delivered,250 2.0.0 OK q5f64e0d27
2027-01-07T09:20:00Z,m121,dmitri121@outlook.com,cobalt,delivered,250 2.0.0 OK qfeb89fff7
2027-01-07T09:20:00Z,m122,bob122@outlook.com,cobalt,delivered,250 2.0.0 OK q8387a1e77
2027-01-07T09:20:00Z,m123,carla123@yahoo.com,dune,delivered,250 2.0.0 OK q7dcada547
2027-01-07T09:20:00Z,m124,ann124@gmail.com,dune,delivered,250 2.0.0 OK q6b0da217
2027-01-07T09:20:00Z,m125,dmitri125@gmail.com,cobalt,delivered,250 2.0.0 OK q2ffbbd517
2027-01-07T09:21:00Z,m126,eve126@outlook.com,acme,delivered,250 2.0.0 OK qc0a78d07
2027-01-07T09:21:00Z,m127,ann127@yahoo.com,dune,delivered,250 2.0.0 OK qb444090f7
2027-01-07T09:21:00Z,m128,ann128@yahoo.com,birch,delivered,250 2.0.0 OK q7f7a65837
2027-01-07T09:21:00Z,m129,dmitri129@yahoo.com,acme,deferred,421 4.7.0 [TSS04] Messages from 192.0.2.103 temporarily deferred due to unexpected volume
2027-01-07T10:21:00Z,m129,dmitri129@yahoo.com,acme,deferred,421 4.7.0 [TSS04] Messages from 192.0.2.131 temporarily deferred due to unexpected volume
2027-01-07T11:21:00Z,m129,dmitri129@yahoo.com,acme,delivered,250 2.0.0 OK q6aa68fdb7
2027-01-07T09:21:00Z,m130,eve130@yahoo.com,dune,delivered,250 2.0.0 OK q1a54fec67
2027-01-07T09:21:00Z,m131,carla131@yahoo.com,cobalt,deferred,421 4.7.0 [TSS04] Messages from 192.0.2.153 temporarily deferred due to unexpected volume
2027-01-07T10:21:00Z,m131,carla131@yahoo.com,cobalt,deferred,421 4.7.0 [TSS04] Messages from 192.0.2.51 temporarily deferred due to unexpected volume
2027-01-07T11:21:00Z,m131,carla131@yahoo.com,cobalt,deferred,421 4.7.0 [TSS04] Messages from 192.0.2.140 temporarily deferred due to unexpected volume
2027-01-07T12:21:00Z,m131,carla131@yahoo.com,cobalt,delivered,250 2.0.0 OK q4534d94e7
2027-01-07T09:22:00Z,m132,bob132@gmail.com,dune,delivered,250 2.0.0 OK qe74b7fb67
2027-01-07T09:22:00Z,m133,carla133@outlook.com,birch,bounced,550 5.7.1 Messages from [192.0.2.156] weren't sent. Your network is on our block list (S3150)
2027-01-07T09:22:00Z,m134,bob134@outlook.com,cobalt,bounced,550 5.7.1 Messages from [192.0.2.240] weren't sent. Your network is on our block list (S3150)
2027-01-07T09:22:00Z,m135,bob135@outlook.com,birch,delivered,250 2.0.0 OK q88e63e067
2027-01-07T09:22:00Z,m136,carla136@yahoo.com,acme,delivered,250 2.0.0 OK q369304527
2027-01-07T09:22:00Z,m137,carla137@outlook.com,dune,bounced,550 5.7.1 Messages from [192.0.2.71] weren't sent. Your network is on our block list (S3150)
2027-01-07T09:23:00Z,m138,ann138@gmail.com,cobalt,bounced,550 5.1.1 <news@cobalt.example>: Sender address rejected: User unknown
2027-01-07T09:23:00Z,m139,bob139@yahoo.com,birch,delivered,250 2.0.0 OK qc6170c377
2027-01-07T09:23:00Z,m140,bob140@yahoo.com,cobalt,deferred,421 4.7.0 [TSS04] Messages from 192.0.2.174 temporarily deferred due to unexpected volume
2027-01-07T10:23:00Z,m140,bob140@yahoo.com,cobalt,delivered,250 2.0.0 OK q44e20d0d7
2027-01-07T09:23:00Z,m141,carla141@gmail.com,acme,delivered,250 2.0.0 OK q24adef7d7
2027-01-07T09:23:00Z,m142,ann142@gmail.com,cobalt,delivered,250 2.0.0 OK q44f34f877
2027-01-07T09:23:00Z,m143,ann143@gmail.com,cobalt,delivered,250 2.0.0 OK qa36cbfa77
2027-01-07T09:24:00Z,m144,carla144@yahoo.com,acme,deferred,421 4.7.0 [TSS04] Messages from 192.0.2.164 temporarily deferred due to unexpected volume
2027-01-07T10:24:00Z,m144,carla144@yahoo.com,acme,deferred,421 4.7.0 [TSS04] Messages from 192.0.2.57 temporarily deferred due to unexpected volume
2027-01-07T11:24:00Z,m144,carla144@yahoo.com,acme,deferred,421 4.7.0 [TSS04] Messages from 192.0.2.64 temporarily deferred due to unexpected volume
2027-01-07T12:24:00Z,m144,carla144@yahoo.com,acme,delivered,250 2.0.0 OK q9b2d537d7
2027-01-07T09:24:00Z,m145,eve145@gmail.com,dune,delivered,250 2.0.0 OK q8927b27d7
2027-01-07T09:24:00Z,m146,carla146@gmail.com,cobalt,delivered,250 2.0.0 OK q2cd66a727
2027-01-07T09:24:00Z,m147,carla147@outlook.com,birch,delivered,250 2.0.0 OK q7925de5f7
2027-01-07T09:24:00Z,m148,ann148@yahoo.com,dune,delivered,250 2.0.0 OK q8e3465e27
2027-01-07T09:24:00Z,m149,bob149@outlook.com,cobalt,bounced,550 5.7.1 Messages from [192.0.2.72] weren't sent. Your network is on our block list (S3150)
2027-01-07T09:25:00Z,m150,carla150@outlook.com,birch,bounced,550 5.7.1 Messages from [192.0.2.81] weren't sent. Your network is on our block list (S3150)
2027-01-07T09:25:00Z,m151,dmitri151@outlook.com,birch,bounced,550 5.7.1 Messages from [192.0.2.74] weren't sent. Your network is on our block list (S3150)
2027-01-07T09:25:00Z,m152,eve152@outlook.com,cobalt,deferred,452 4.2.2 <eve152@outlook.com>: mailbox is full
2027-01-07T10:25:00Z,m152,eve152@outlook.com,cobalt,deferred,452 4.2.2 <eve152@outlook.com>: mailbox is full
2027-01-07T09:25:00Z,m153,dmitri153@yahoo.com,dune,deferred,421 4.7.0 [TSS04] Messages from 192.0.2.207 temporarily deferred due to unexpected volume
2027-01-07T10:25:00Z,m153,dmitri153@yahoo.com,dune,deferred,421 4.7.0 [TSS04] Messages from 192.0.2.236 temporarily deferred due to unexpected volume
2027-01-07T11:25:00Z,m153,dmitri153@yahoo.com,dune,delivered,250 2.0.0 OK qda3625d7
2027-01-07T09:25:00Z,m154,ann154@gmail.com,dune,delivered,250 2.0.0 OK q87cb2d117
2027-01-07T09:25:00Z,m155,carla155@yahoo.com,cobalt,delivered,250 2.0.0 OK q3d644b757
2027-01-07T09:26:00Z,m156,ann156@gmail.com,cobalt,delivered,250 2.0.0 OK qe1381e127
2027-01-07T09:26:00Z,m157,ann157@yahoo.com,cobalt,delivered,250 2.0.0 OK q575b3db17
2027-01-07T09:26:00Z,m158,eve158@yahoo.com,birch,delivered,250 2.0.0 OK q2c1543077
2027-01-07T09:26:00Z,m159,ann159@yahoo.com,cobalt,delivered,250 2.0.0 OK qd57715f17
2027-01-07T09:26:00Z,m160,bob160@yahoo.com,dune,deferred,421 4.7.0 [TSS04] Messages from 192.0.2.168 temporarily deferred due to unexpected volume
2027-01-07T10:26:00Z,m160,bob160@yahoo.com,dune,deferred,421 4.7.0 [TSS04] Messages from 192.0.2.125 temporarily deferred due to unexpected volume
2027-01-07T11:26:00Z,m160,bob160@yahoo.com,dune,delivered,250 2.0.0 OK qc8d68c827
2027-01-07T09:26:00Z,m161,dmitri161@outlook.com,dune,delivered,250 2.0.0 OK q661b8e267
2027-01-07T09:27:00Z,m162,bob162@outlook.com,dune,bounced,550 5.7.1 Messages from [192.0.2.212] weren't sent. Your network is on our block list (S3150)
2027-01-07T09:27:00Z,m163,ann163@gmail.com,acme,delivered,250 2.0.0 OK q8085b1577
2027-01-07T09:27:00Z,m164,eve164@gmail.com,birch,bounced,"554 Mail from birch is on hold, see https://help.example/qcf95442d7"
2027-01-07T09:27:00Z,m165,eve165@gmail.com,dune,delivered,250 2.0.0 OK qa98a6ddc7
2027-01-07T09:27:00Z,m166,bob166@yahoo.com,cobalt,deferred,421 4.7.0 [TSS04] Messages from 192.0.2.82 temporarily deferred due to unexpected volume
2027-01-07T10:27:00Z,m166,bob166@yahoo.com,cobalt,deferred,421 4.7.0 [TSS04] Messages from 192.0.2.192 temporarily deferred due to unexpected volume
2027-01-07T11:27:00Z,m166,bob166@yahoo.com,cobalt,deferred,421 4.7.0 [TSS04] Messages from 192.0.2.11 temporarily deferred due to unexpected volume
2027-01-07T12:27:00Z,m166,bob166@yahoo.com,cobalt,delivered,250 2.0.0 OK q835bb8057
2027-01-07T09:27:00Z,m167,ann167@gmail.com,dune,delivered,250 2.0.0 OK qb0cc1cec7
2027-01-07T09:28:00Z,m168,dmitri168@outlook.com,birch,bounced,550 5.7.1 Messages from [192.0.2.24] weren't sent. Your network is on our block list (S3150)
2027-01-07T09:28:00Z,m169,eve169@gmail.com,dune,bounced,"554 Mail from dune is on hold, see https://help.example/q3d3bc16b7"
2027-01-07T09:28:00Z,m170,dmitri170@outlook.com,acme,bounced,550 5.7.1 Messages from [192.0.2.85] weren't sent. Your network is on our block list (S3150)
2027-01-07T09:28:00Z,m171,carla171@yahoo.com,birch,delivered,250 2.0.0 OK q8dc7238e7
2027-01-07T09:28:00Z,m172,dmitri172@yahoo.com,dune,delivered,250 2.0.0 OK q426b7d577
2027-01-07T09:28:00Z,m173,eve173@yahoo.com,birch,deferred,421 4.7.0 [TSS04] Messages from 192.0.2.73 temporarily deferred due to unexpected volume
2027-01-07T10:28:00Z,m173,eve173@yahoo.com,birch,deferred,421 4.7.0 [TSS04] Messages from 192.0.2.130 temporarily deferred due to unexpected volume
2027-01-07T11:28:00Z,m173,eve173@yahoo.com,birch,delivered,250 2.0.0 OK q40950a037
2027-01-07T09:29:00Z,m174,eve174@outlook.com,dune,bounced,550 5.7.1 Messages from [192.0.2.66] weren't sent. Your network is on our block list (S3150)
2027-01-07T09:29:00Z,m175,bob175@gmail.com,cobalt,delivered,250 2.0.0 OK q8b02d6367
2027-01-07T09:29:00Z,m176,bob176@yahoo.com,birch,delivered,250 2.0.0 OK q13c010447
2027-01-07T09:29:00Z,m177,dmitri177@gmail.com,acme,delivered,250 2.0.0 OK q2111a8227
2027-01-07T09:29:00Z,m178,bob178@outlook.com,birch,bounced,550 5.7.1 Messages from [192.0.2.203] weren't sent. Your network is on our block list (S3150)
2027-01-07T09:29:00Z,m179,bob179@yahoo.com,cobalt,deferred,421 4.7.0 [TSS04] Messages from 192.0.2.178 temporarily deferred due to unexpected volume
2027-01-07T10:29:00Z,m179,bob179@yahoo.com,cobalt,deferred,421 4.7.0 [TSS04] Messages from 192.0.2.149 temporarily deferred due to unexpected volume
2027-01-07T11:29:00Z,m179,bob179@yahoo.com,cobalt,deferred,421 4.7.0 [TSS04] Messages from 192.0.2.153 temporarily deferred due to unexpected volume
2027-01-07T12:29:00Z,m179,bob179@yahoo.com,cobalt,delivered,250 2.0.0 OK q357638387
2027-01-07T09:30:00Z,m180,eve180@outlook.com,acme,delivered,250 2.0.0 OK qee95a3a7
2027-01-07T09:30:00Z,m181,bob181@gmail.com,cobalt,delivered,250 2.0.0 OK qda9ee69b7
2027-01-07T09:30:00Z,m182,bob182@yahoo.com,birch,delivered,250 2.0.0 OK q3651174b7
2027-01-07T09:30:00Z,m183,eve183@yahoo.com,birch,deferred,421 4.7.0 [TSS04] Messages from 192.0.2.61 temporarily deferred due to unexpected volume
2027-01-07T10:30:00Z,m183,eve183@yahoo.com,birch,delivered,250 2.0.0 OK qcf019ed97
2027-01-07T09:30:00Z,m184,dmitri184@yahoo.com,dune,delivered,250 2.0.0 OK qabac4a787
2027-01-07T09:30:00Z,m185,dmitri185@outlook.com,dune,bounced,550 5.7.1 Messages from [192.0.2.50] weren't sent. Your network is on our block list (S3150)
2027-01-07T09:31:00Z,m186,eve186@gmail.com,birch,bounced,"550-5.1.1 The email account that you tried to reach does
550 5.1.1 not exist: <eve186@gmail.com> qc0f842057 - gsmtp"
2027-01-07T09:31:00Z,m187,dmitri187@gmail.com,dune,delivered,250 2.0.0 OK qe870fbaf7
2027-01-07T09:31:00Z,m188,ann188@gmail.com,acme,delivered,250 2.0.0 OK q2c5836b87
2027-01-07T09:31:00Z,m189,carla189@yahoo.com,dune,deferred,421 4.7.0 [TSS04] Messages from 192.0.2.33 temporarily deferred due to unexpected volume
2027-01-07T10:31:00Z,m189,carla189@yahoo.com,dune,deferred,421 4.7.0 [TSS04] Messages from 192.0.2.26 temporarily deferred due to unexpected volume
2027-01-07T11:31:00Z,m189,carla189@yahoo.com,dune,delivered,250 2.0.0 OK q755d99167
2027-01-07T09:31:00Z,m190,carla190@gmail.com,birch,delivered,250 2.0.0 OK qddb001b77
2027-01-07T09:31:00Z,m191,eve191@outlook.com,acme,delivered,250 2.0.0 OK q787b281c7
2027-01-07T09:32:00Z,m192,dmitri192@gmail.com,dune,delivered,250 2.0.0 OK q989bd6757
2027-01-07T09:32:00Z,m193,carla193@yahoo.com,acme,delivered,250 2.0.0 OK q1d0efd5f7
2027-01-07T09:32:00Z,m194,carla194@gmail.com,acme,delivered,250 2.0.0 OK qa330d7b07
2027-01-07T09:32:00Z,m195,ann195@outlook.com,acme,delivered,250 2.0.0 OK qdf38547
2027-01-07T09:32:00Z,m196,bob196@outlook.com,cobalt,bounced,550 5.7.1 Messages from [192.0.2.75] weren't sent. Your network is on our block list (S3150)
2027-01-07T09:32:00Z,m197,carla197@outlook.com,acme,delivered,250 2.0.0 OK q428088497
2027-01-07T09:33:00Z,m198,ann198@yahoo.com,acme,delivered,250 2.0.0 OK q65a4fe7e7
2027-01-07T09:33:00Z,m199,bob199@gmail.com,acme,delivered,250 2.0.0 OK q20539f517
2027-01-07T09:33:00Z,m200,bob200@gmail.com,cobalt,bounced,"554 Mail from cobalt is on hold, see https://help.example/q4d2380657"
2027-01-07T09:33:00Z,m201,carla201@yahoo.com,acme,deferred,421 4.7.0 [TSS04] Messages from 192.0.2.68 temporarily deferred due to unexpected volume
2027-01-07T10:33:00Z,m201,carla201@yahoo.com,acme,deferred,421 4.7.0 [TSS04] Messages from 192.0.2.226 temporarily deferred due to unexpected volume
2027-01-07T11:33:00Z,m201,carla201@yahoo.com,acme,delivered,250 2.0.0 OK qd06ae5877
2027-01-07T09:33:00Z,m202,carla202@gmail.com,acme,delivered,250 2.0.0 OK qb4f5fdba7
2027-01-07T09:33:00Z,m203,bob203@gmail.com,birch,bounced,"550-5.1.1 The email account that you tried to reach does
550 5.1.1 not exist: <bob203@gmail.com> q214aa97c7 - gsmtp"
2027-01-07T09:34:00Z,m204,bob204@outlook.com,cobalt,delivered,250 2.0.0 OK q9d4f9a427
2027-01-07T09:34:00Z,m205,ann205@yahoo.com,birch,deferred,421 4.7.0 [TSS04] Messages from 192.0.2.84 temporarily deferred due to unexpected volume
2027-01-07T10:34:00Z,m205,ann205@yahoo.com,birch,deferred,421 4.7.0 [TSS04] Messages from 192.0.2.20 temporarily deferred due to unexpected volume
2027-01-07T11:34:00Z,m205,ann205@yahoo.com,birch,delivered,250 2.0.0 OK q259794a7
2027-01-07T09:34:00Z,m206,bob206@yahoo.com,acme,deferred,421 4.7.0 [TSS04] Messages from 192.0.2.107 temporarily deferred due to unexpected volume
2027-01-07T10:34:00Z,m206,bob206@yahoo.com,acme,deferred,421 4.7.0 [TSS04] Messages from 192.0.2.147 temporarily deferred due to unexpected volume
2027-01-07T11:34:00Z,m206,bob206@yahoo.com,acme,deferred,421 4.7.0 [TSS04] Messages from 192.0.2.251 temporarily deferred due to unexpected volume
2027-01-07T12:34:00Z,m206,bob206@yahoo.com,acme,delivered,250 2.0.0 OK q81823d607
2027-01-07T09:34:00Z,m207,ann207@outlook.com,cobalt,bounced,550 5.7.1 Messages from [192.0.2.96] weren't sent. Your network is on our block list (S3150)
2027-01-07T09:34:00Z,m208,dmitri208@yahoo.com,cobalt,delivered,250 2.0.0 OK qa8be977a7
2027-01-07T09:34:00Z,m209,ann209@outlook.com,cobalt,delivered,250 2.0.0 OK qd78c1a167
2027-01-07T09:35:00Z,m210,dmitri210@yahoo.com,dune,deferred,421 4.7.0 [TSS04] Messages from 192.0.2.154 temporarily deferred due to unexpected volume
2027-01-07T10:35:00Z,m210,dmitri210@yahoo.com,dune,deferred,421 4.7.0 [TSS04] Messages from 192.0.2.202 temporarily deferred due to unexpected volume
2027-01-07T11:35:00Z,m210,dmitri210@yahoo.com,dune,delivered,250 2.0.0 OK q9b7d630d7
2027-01-07T09:35:00Z,m211,ann211@outlook.com,cobalt,delivered,250 2.0.0 OK q3b6dc6ab7
2027-01-07T09:35:00Z,m212,dmitri212@yahoo.com,birch,delivered,250 2.0.0 OK q6ff6c7307
2027-01-07T09:35:00Z,m213,ann213@outlook.com,acme,bounced,550 5.7.1 Messages from [192.0.2.27] weren't sent. Your network is on our block list (S3150)
2027-01-07T09:35:00Z,m214,ann214@outlook.com,cobalt,bounced,550 5.7.1 Messages from [192.0.2.25] weren't sent. Your network is on our block list (S3150)
2027-01-07T09:35:00Z,m215,ann215@yahoo.com,birch,deferred,421 4.7.0 [TSS04] Messages from 192.0.2.33 temporarily deferred due to unexpected volume
2027-01-07T10:35:00Z,m215,ann215@yahoo.com,birch,deferred,421 4.7.0 [TSS04] Messages from 192.0.2.150 temporarily deferred due to unexpected volume
2027-01-07T11:35:00Z,m215,ann215@yahoo.com,birch,deferred,421 4.7.0 [TSS04] Messages from 192.0.2.209 temporarily deferred due to unexpected volume
2027-01-07T12:35:00Z,m215,ann215@yahoo.com,birch,delivered,250 2.0.0 OK q9b80fedd7
2027-01-07T09:36:00Z,m216,bob216@gmail.com,birch,delivered,250 2.0.0 OK qa40961327
2027-01-07T09:36:00Z,m217,dmitri217@outlook.com,cobalt,bounced,550 5.7.1 Messages from [192.0.2.236] weren't sent. Your network is on our block list (S3150)
2027-01-07T09:36:00Z,m218,dmitri218@gmail.com,acme,delivered,250 2.0.0 OK qa1374ada7
2027-01-07T09:36:00Z,m219,dmitri219@yahoo.com,birch,deferred,421 4.7.0 [TSS04] Messages from 192.0.2.153 temporarily deferred due to unexpected volume
2027-01-07T10:36:00Z,m219,dmitri219@yahoo.com,birch,deferred,421 4.7.0 [TSS04] Messages from 192.0.2.184 temporarily deferred due to unexpected volume
2027-01-07T11:36:00Z,m219,dmitri219@yahoo.com,birch,deferred,421 4.7.0 [TSS04] Messages from 192.0.2.157 temporarily deferred due to unexpected volume
2027-01-07T12:36:00Z,m219,dmitri219@yahoo.com,birch,delivered,250 2.0.0 OK q71bbcfea7
2027-01-07T09:36:00Z,m220,bob220@yahoo.com,birch,deferred,421 4.7.0 [TSS04] Messages from 192.0.2.175 temporarily deferred due to unexpected volume
2027-01-07T10:36:00Z,m220,bob220@yahoo.com,birch,deferred,421 4.7.0 [TSS04] Messages from 192.0.2.250 temporarily deferred due to unexpected volume
2027-01-07T11:36:00Z,m220,bob220@yahoo.com,birch,delivered,250 2.0.0 OK q514d22907
2027-01-07T09:36:00Z,m221,carla221@yahoo.com,cobalt,delivered,250 2.0.0 OK q1d6e69587
2027-01-07T09:37:00Z,m222,carla222@outlook.com,cobalt,delivered,250 2.0.0 OK q29be8d827
2027-01-07T09:37:00Z,m223,ann223@gmail.com,cobalt,delivered,250 2.0.0 OK qb73facb87
2027-01-07T09:37:00Z,m224,ann224@gmail.com,acme,delivered,250 2.0.0 OK q9c8c76807
2027-01-07T09:37:00Z,m225,bob225@outlook.com,birch,bounced,550 5.7.1 Messages from [192.0.2.128] weren't sent. Your network is on our block list (S3150)
2027-01-07T09:37:00Z,m226,bob226@gmail.com,birch,bounced,"550-5.1.1 The email account that you tried to reach does
550 5.1.1 not exist: <bob226@gmail.com> qf4d2e337 - gsmtp"
2027-01-07T09:37:00Z,m227,carla227@gmail.com,dune,delivered,250 2.0.0 OK q816fe1277
2027-01-07T09:38:00Z,m228,bob228@gmail.com,birch,bounced,"550-5.1.1 The email account that you tried to reach does
550 5.1.1 not exist: <bob228@gmail.com> qe7db782c7 - gsmtp"
2027-01-07T09:38:00Z,m229,bob229@outlook.com,acme,bounced,550 5.7.1 Messages from [192.0.2.76] weren't sent. Your network is on our block list (S3150)
2027-01-07T09:38:00Z,m230,carla230@gmail.com,birch,delivered,250 2.0.0 OK q33423aa27
2027-01-07T09:38:00Z,m231,ann231@gmail.com,birch,bounced,"550-5.1.1 The email account that you tried to reach does
550 5.1.1 not exist: <ann231@gmail.com> qbf04888b7 - gsmtp"
2027-01-07T09:38:00Z,m232,bob232@yahoo.com,acme,delivered,250 2.0.0 OK qb8fbb54a7
2027-01-07T09:38:00Z,m233,carla233@gmail.com,cobalt,delivered,250 2.0.0 OK qa8d8a8f17
2027-01-07T09:39:00Z,m234,dmitri234@gmail.com,dune,delivered,250 2.0.0 OK q57fd0e227
2027-01-07T09:39:00Z,m235,ann235@gmail.com,acme,delivered,250 2.0.0 OK q4dc696d97
2027-01-07T09:39:00Z,m236,dmitri236@outlook.com,cobalt,bounced,550 5.7.1 Messages from [192.0.2.202] weren't sent. Your network is on our block list (S3150)
2027-01-07T09:39:00Z,m237,ann237@yahoo.com,dune,deferred,421 4.7.0 [TSS04] Messages from 192.0.2.154 temporarily deferred due to unexpected volume
2027-01-07T10:39:00Z,m237,ann237@yahoo.com,dune,deferred,421 4.7.0 [TSS04] Messages from 192.0.2.64 temporarily deferred due to unexpected volume
2027-01-07T11:39:00Z,m237,ann237@yahoo.com,dune,delivered,250 2.0.0 OK qdf21ca9b7
2027-01-07T09:39:00Z,m238,bob238@outlook.com,birch,bounced,550 5.7.1 Messages from [192.0.2.129] weren't sent. Your network is on our block list (S3150)
2027-01-07T09:39:00Z,m239,carla239@outlook.com,birch,bounced,550 5.7.1 Messages from [192.0.2.242] weren't sent. Your network is on our block list (S3150)
2027-01-07T09:40:00Z,m240,dmitri240@gmail.com,cobalt,delivered,250 2.0.0 OK q1b801cbb7
2027-01-07T09:40:00Z,m241,bob241@gmail.com,cobalt,bounced,550 5.1.1 <news@cobalt.example>: Sender address rejected: User unknown
2027-01-07T09:40:00Z,m242,carla242@yahoo.com,cobalt,delivered,250 2.0.0 OK q57925d2f7
2027-01-07T09:40:00Z,m243,ann243@outlook.com,birch,delivered,250 2.0.0 OK qff8116d7
2027-01-07T09:40:00Z,m244,eve244@outlook.com,cobalt,bounced,550 5.7.1 Messages from [192.0.2.25] weren't sent. Your network is on our block list (S3150)
2027-01-07T09:40:00Z,m245,eve245@outlook.com,birch,bounced,550 5.7.1 Messages from [192.0.2.69] weren't sent. Your network is on our block list (S3150)
2027-01-07T09:41:00Z,m246,eve246@outlook.com,birch,delivered,250 2.0.0 OK q82bcde557
2027-01-07T09:41:00Z,m247,eve247@yahoo.com,dune,delivered,250 2.0.0 OK q12fc0ebb7
2027-01-07T09:41:00Z,m248,bob248@gmail.com,birch,bounced,"550-5.1.1 The email account that you tried to reach does
550 5.1.1 not exist: <bob248@gmail.com> q354fc5f47 - gsmtp"
2027-01-07T09:41:00Z,m249,carla249@outlook.com,birch,bounced,550 5.7.1 Messages from [192.0.2.184] weren't sent. Your network is on our block list (S3150)
2027-01-07T09:41:00Z,m250,bob250@yahoo.com,acme,delivered,250 2.0.0 OK q3241a4617
2027-01-07T09:41:00Z,m251,ann251@yahoo.com,birch,deferred,421 4.7.0 [TSS04] Messages from 192.0.2.18 temporarily deferred due to unexpected volume
2027-01-07T10:41:00Z,m251,ann251@yahoo.com,birch,deferred,421 4.7.0 [TSS04] Messages from 192.0.2.26 temporarily deferred due to unexpected volume
2027-01-07T11:41:00Z,m251,ann251@yahoo.com,birch,delivered,250 2.0.0 OK qda6fe2207
2027-01-07T09:42:00Z,m252,carla252@yahoo.com,dune,deferred,421 4.7.0 [TSS04] Messages from 192.0.2.163 temporarily deferred due to unexpected volume
2027-01-07T10:42:00Z,m252,carla252@yahoo.com,dune,delivered,250 2.0.0 OK qaa0e4f1b7
2027-01-07T09:42:00Z,m253,ann253@yahoo.com,cobalt,delivered,250 2.0.0 OK qa88d5a767
2027-01-07T09:42:00Z,m254,carla254@gmail.com,acme,delivered,250 2.0.0 OK qde8f4b1e7
2027-01-07T09:42:00Z,m255,ann255@outlook.com,dune,bounced,550 5.7.1 Messages from [192.0.2.148] weren't sent. Your network is on our block list (S3150)
2027-01-07T09:42:00Z,m256,dmitri256@gmail.com,acme,delivered,250 2.0.0 OK qc4a534c87
2027-01-07T09:42:00Z,m257,carla257@yahoo.com,cobalt,delivered,250 2.0.0 OK q85b7e13d7
2027-01-07T09:43:00Z,m258,bob258@outlook.com,dune,delivered,250 2.0.0 OK q3f637df17
2027-01-07T09:43:00Z,m259,eve259@gmail.com,acme,delivered,250 2.0.0 OK qeac283d27
2027-01-07T09:43:00Z,m260,ann260@outlook.com,dune,bounced,550 5.7.1 Messages from [192.0.2.230] weren't sent. Your network is on our block list (S3150)
2027-01-07T09:43:00Z,m261,eve261@yahoo.com,birch,deferred,421 4.7.0 [TSS04] Messages from 192.0.2.180 temporarily deferred due to unexpected volume
2027-01-07T10:43:00Z,m261,eve261@yahoo.com,birch,deferred,421 4.7.0 [TSS04] Messages from 192.0.2.121 temporarily deferred due to unexpected volume
2027-01-07T11:43:00Z,m261,eve261@yahoo.com,birch,deferred,421 4.7.0 [TSS04] Messages from 192.0.2.155 temporarily deferred due to unexpected volume
2027-01-07T12:43:00Z,m261,eve261@yahoo.com,birch,delivered,250 2.0.0 OK qd9f050127
2027-01-07T09:43:00Z,m262,bob262@outlook.com,dune,bounced,550 5.7.1 Messages from [192.0.2.23] weren't sent. Your network is on our block list (S3150)
2027-01-07T09:43:00Z,m263,carla263@yahoo.com,cobalt,bounced,550 5.1.1 <news@cobalt.example>: Sender address rejected: User unknown
2027-01-07T09:44:00Z,m264,bob264@yahoo.com,dune,delivered,250 2.0.0 OK q431740ab7
2027-01-07T09:44:00Z,m265,bob265@outlook.com,birch,bounced,550 5.7.1 Messages from [192.0.2.157] weren't sent. Your network is on our block list (S3150)
2027-01-07T09:44:00Z,m266,dmitri266@yahoo.com,birch,delivered,250 2.0.0 OK q81dd51f77
2027-01-07T09:44:00Z,m267,bob267@outlook.com,birch,delivered,250 2.0.0 OK qb695458a7
2027-01-07T09:44:00Z,m268,eve268@outlook.com,dune,bounced,550 5.7.1 Messages from [192.0.2.105] weren't sent. Your network is on our block list (S3150)
2027-01-07T09:44:00Z,m269,ann269@gmail.com,acme,delivered,250 2.0.0 OK q2e96b4da7
2027-01-07T09:45:00Z,m270,eve270@yahoo.com,dune,deferred,421 4.7.0 [TSS04] Messages from 192.0.2.230 temporarily deferred due to unexpected volume
2027-01-07T10:45:00Z,m270,eve270@yahoo.com,dune,delivered,250 2.0.0 OK q7d0083097
2027-01-07T09:45:00Z,m271,bob271@outlook.com,cobalt,bounced,550 5.1.1 <news@cobalt.example>: Sender address rejected: User unknown
2027-01-07T09:45:00Z,m272,carla272@outlook.com,birch,bounced,550 5.7.1 Messages from [192.0.2.52] weren't sent. Your network is on our block list (S3150)
2027-01-07T09:45:00Z,m273,dmitri273@gmail.com,dune,delivered,250 2.0.0 OK q18955b0b7
2027-01-07T09:45:00Z,m274,dmitri274@yahoo.com,dune,delivered,250 2.0.0 OK q51cb299e7
2027-01-07T09:45:00Z,m275,eve275@gmail.com,cobalt,delivered,250 2.0.0 OK qe313c9797
2027-01-07T09:46:00Z,m276,ann276@gmail.com,birch,delivered,250 2.0.0 OK q8f6b444c7
2027-01-07T09:46:00Z,m277,ann277@outlook.com,cobalt,bounced,550 5.7.1 Messages from [192.0.2.228] weren't sent. Your network is on our block list (S3150)
2027-01-07T09:46:00Z,m278,carla278@yahoo.com,cobalt,delivered,250 2.0.0 OK q19ae9a177
2027-01-07T09:46:00Z,m279,bob279@outlook.com,birch,bounced,550 5.7.1 Messages from [192.0.2.63] weren't sent. Your network is on our block list (S3150)
2027-01-07T09:46:00Z,m280,dmitri280@outlook.com,cobalt,delivered,250 2.0.0 OK q51deec8d7
2027-01-07T09:46:00Z,m281,dmitri281@outlook.com,cobalt,delivered,250 2.0.0 OK qdbdd95d27
2027-01-07T09:47:00Z,m282,eve282@outlook.com,acme,delivered,250 2.0.0 OK q5c8f8d9a7
2027-01-07T09:47:00Z,m283,bob283@outlook.com,birch,bounced,550 5.7.1 Messages from [192.0.2.196] weren't sent. Your network is on our block list (S3150)
2027-01-07T09:47:00Z,m284,dmitri284@gmail.com,birch,delivered,250 2.0.0 OK qc89ca4967
2027-01-07T09:47:00Z,m285,eve285@gmail.com,birch,bounced,"550-5.1.1 The email account that you tried to reach does
550 5.1.1 not exist: <eve285@gmail.com> q3429c86f7 - gsmtp"
2027-01-07T09:47:00Z,m286,ann286@outlook.com,acme,delivered,250 2.0.0 OK q889aee197
2027-01-07T09:47:00Z,m287,dmitri287@gmail.com,cobalt,delivered,250 2.0.0 OK qb36a6a307
2027-01-07T09:48:00Z,m288,bob288@gmail.com,birch,bounced,"550-5.1.1 The email account that you tried to reach does
550 5.1.1 not exist: <bob288@gmail.com> q89b0124c7 - gsmtp"
2027-01-07T09:48:00Z,m289,dmitri289@gmail.com,birch,delivered,250 2.0.0 OK q55761f8c7
2027-01-07T09:48:00Z,m290,carla290@gmail.com,birch,delivered,250 2.0.0 OK q97aa8d447
2027-01-07T09:48:00Z,m291,ann291@yahoo.com,acme,deferred,421 4.7.0 [TSS04] Messages from 192.0.2.73 temporarily deferred due to unexpected volume
2027-01-07T10:48:00Z,m291,ann291@yahoo.com,acme,deferred,421 4.7.0 [TSS04] Messages from 192.0.2.184 temporarily deferred due to unexpected volume
2027-01-07T11:48:00Z,m291,ann291@yahoo.com,acme,delivered,250 2.0.0 OK qb5751ef87
2027-01-07T09:48:00Z,m292,carla292@yahoo.com,cobalt,delivered,250 2.0.0 OK q326f48917
2027-01-07T09:48:00Z,m293,ann293@yahoo.com,birch,delivered,250 2.0.0 OK q126689d57
2027-01-07T09:49:00Z,m294,carla294@outlook.com,acme,bounced,550 5.7.1 Messages from [192.0.2.247] weren't sent. Your network is on our block list (S3150)
2027-01-07T09:49:00Z,m295,dmitri295@gmail.com,cobalt,delivered,250 2.0.0 OK q695099f97
2027-01-07T09:49:00Z,m296,bob296@yahoo.com,cobalt,deferred,421 4.7.0 [TSS04] Messages from 192.0.2.122 temporarily deferred due to unexpected volume
2027-01-07T10:49:00Z,m296,bob296@yahoo.com,cobalt,delivered,250 2.0.0 OK q55643c17
2027-01-07T09:49:00Z,m297,eve297@outlook.com,dune,bounced,550 5.7.1 Messages from [192.0.2.27] weren't sent. Your network is on our block list (S3150)
2027-01-07T09:49:00Z,m298,ann298@yahoo.com,birch,deferred,421 4.7.0 [TSS04] Messages from 192.0.2.67 temporarily deferred due to unexpected volume
2027-01-07T10:49:00Z,m298,ann298@yahoo.com,birch,deferred,421 4.7.0 [TSS04] Messages from 192.0.2.120 temporarily deferred due to unexpected volume
2027-01-07T11:49:00Z,m298,ann298@yahoo.com,birch,delivered,250 2.0.0 OK qb1f8defa7
2027-01-07T09:49:00Z,m299,eve299@outlook.com,dune,delivered,250 2.0.0 OK q5d32e4277
2027-01-07T09:50:00Z,m300,bob300@gmail.com,cobalt,delivered,250 2.0.0 OK qce2126ba7
2027-01-07T09:50:00Z,m301,bob301@gmail.com,cobalt,bounced,550 5.1.1 <news@cobalt.example>: Sender address rejected: User unknown
2027-01-07T09:50:00Z,m302,eve302@outlook.com,acme,delivered,250 2.0.0 OK qf1bbd7df7
2027-01-07T09:50:00Z,m303,eve303@gmail.com,dune,delivered,250 2.0.0 OK q1de5dd187
2027-01-07T09:50:00Z,m304,eve304@yahoo.com,birch,delivered,250 2.0.0 OK qe80564c27
2027-01-07T09:50:00Z,m305,eve305@yahoo.com,acme,deferred,421 4.7.0 [TSS04] Messages from 192.0.2.120 temporarily deferred due to unexpected volume
2027-01-07T10:50:00Z,m305,eve305@yahoo.com,acme,deferred,421 4.7.0 [TSS04] Messages from 192.0.2.157 temporarily deferred due to unexpected volume
2027-01-07T11:50:00Z,m305,eve305@yahoo.com,acme,deferred,421 4.7.0 [TSS04] Messages from 192.0.2.31 temporarily deferred due to unexpected volume
2027-01-07T12:50:00Z,m305,eve305@yahoo.com,acme,delivered,250 2.0.0 OK q92cf41657
2027-01-07T09:51:00Z,m306,ann306@outlook.com,cobalt,delivered,250 2.0.0 OK q380924787
2027-01-07T09:51:00Z,m307,dmitri307@outlook.com,cobalt,delivered,250 2.0.0 OK q749e828f7
2027-01-07T09:51:00Z,m308,eve308@outlook.com,birch,delivered,250 2.0.0 OK qfd19133a7
2027-01-07T09:51:00Z,m309,bob309@yahoo.com,dune,deferred,421 4.7.0 [TSS04] Messages from 192.0.2.75 temporarily deferred due to unexpected volume
2027-01-07T10:51:00Z,m309,bob309@yahoo.com,dune,delivered,250 2.0.0 OK q7e59de027
2027-01-07T09:51:00Z,m310,carla310@outlook.com,cobalt,delivered,250 2.0.0 OK qff6f041c7
2027-01-07T09:51:00Z,m311,dmitri311@gmail.com,dune,delivered,250 2.0.0 OK q5f0cd8867
2027-01-07T09:52:00Z,m312,bob312@yahoo.com,acme,delivered,250 2.0.0 OK q310ce007
2027-01-07T09:52:00Z,m313,dmitri313@yahoo.com,acme,deferred,421 4.7.0 [TSS04] Messages from 192.0.2.229 temporarily deferred due to unexpected volume
2027-01-07T10:52:00Z,m313,dmitri313@yahoo.com,acme,deferred,421 4.7.0 [TSS04] Messages from 192.0.2.255 temporarily deferred due to unexpected volume
2027-01-07T11:52:00Z,m313,dmitri313@yahoo.com,acme,deferred,421 4.7.0 [TSS04] Messages from 192.0.2.175 temporarily deferred due to unexpected volume
2027-01-07T12:52:00Z,m313,dmitri313@yahoo.com,acme,delivered,250 2.0.0 OK q96ca43717
2027-01-07T09:52:00Z,m314,ann314@gmail.com,birch,delivered,250 2.0.0 OK q879fe8897
2027-01-07T09:52:00Z,m315,eve315@gmail.com,birch,bounced,"550-5.1.1 The email account that you tried to reach does
550 5.1.1 not exist: <eve315@gmail.com> qdd9867297 - gsmtp"
2027-01-07T09:52:00Z,m316,carla316@yahoo.com,acme,delivered,250 2.0.0 OK q493196cc7
2027-01-07T09:52:00Z,m317,carla317@yahoo.com,acme,deferred,421 4.7.0 [TSS04] Messages from 192.0.2.144 temporarily deferred due to unexpected volume
2027-01-07T10:52:00Z,m317,carla317@yahoo.com,acme,delivered,250 2.0.0 OK qd7ecdf877
2027-01-07T09:53:00Z,m318,ann318@outlook.com,dune,bounced,550 5.7.1 Messages from [192.0.2.17] weren't sent. Your network is on our block list (S3150)
2027-01-07T09:53:00Z,m319,carla319@outlook.com,dune,delivered,250 2.0.0 OK q39da87d87
2027-01-07T09:53:00Z,m320,ann320@outlook.com,acme,delivered,250 2.0.0 OK qb0e0fc1a7
2027-01-07T09:53:00Z,m321,eve321@outlook.com,acme,bounced,550 5.7.1 Messages from [192.0.2.134] weren't sent. Your network is on our block list (S3150)
2027-01-07T09:53:00Z,m322,bob322@gmail.com,cobalt,bounced,"554 Mail from cobalt is on hold, see https://help.example/q7501f8e07"
2027-01-07T09:53:00Z,m323,dmitri323@gmail.com,birch,delivered,250 2.0.0 OK q6fa7d6307
2027-01-07T09:54:00Z,m324,bob324@gmail.com,cobalt,delivered,250 2.0.0 OK q5bc5dd9c7
2027-01-07T09:54:00Z,m325,dmitri325@yahoo.com,dune,delivered,250 2.0.0 OK q6cff3c8f7
2027-01-07T09:54:00Z,m326,dmitri326@outlook.com,acme,delivered,250 2.0.0 OK q986dc6b47
2027-01-07T09:54:00Z,m327,ann327@yahoo.com,cobalt,deferred,421 4.7.0 [TSS04] Messages from 192.0.2.132 temporarily deferred due to unexpected volume
2027-01-07T10:54:00Z,m327,ann327@yahoo.com,cobalt,delivered,250 2.0.0 OK qf184048a7
2027-01-07T09:54:00Z,m328,dmitri328@outlook.com,acme,bounced,550 5.7.1 Messages from [192.0.2.145] weren't sent. Your network is on our block list (S3150)
2027-01-07T09:54:00Z,m329,dmitri329@gmail.com,birch,delivered,250 2.0.0 OK qb801e5e37
2027-01-07T09:55:00Z,m330,bob330@outlook.com,dune,delivered,250 2.0.0 OK q3ff6a64f7
2027-01-07T09:55:00Z,m331,carla331@gmail.com,dune,bounced,550 5.1.1 <news@dune.example>: Sender address rejected: User unknown
2027-01-07T09:55:00Z,m332,carla332@outlook.com,cobalt,bounced,550 5.7.1 Messages from [192.0.2.183] weren't sent. Your network is on our block list (S3150)
2027-01-07T09:55:00Z,m333,carla333@gmail.com,cobalt,delivered,250 2.0.0 OK qfcff9afa7
2027-01-07T09:55:00Z,m334,carla334@outlook.com,birch,bounced,"554 Mail from birch is on hold, see https://help.example/q40b27ffd7"
2027-01-07T09:55:00Z,m335,bob335@gmail.com,birch,bounced,"550-5.1.1 The email account that you tried to reach does
550 5.1.1 not exist: <bob335@gmail.com> q6611a3777 - gsmtp"
2027-01-07T09:56:00Z,m336,eve336@gmail.com,birch,delivered,250 2.0.0 OK q12f2ec767
2027-01-07T09:56:00Z,m337,bob337@yahoo.com,dune,deferred,421 4.7.0 [TSS04] Messages from 192.0.2.205 temporarily deferred due to unexpected volume
2027-01-07T10:56:00Z,m337,bob337@yahoo.com,dune,deferred,421 4.7.0 [TSS04] Messages from 192.0.2.57 temporarily deferred due to unexpected volume
2027-01-07T11:56:00Z,m337,bob337@yahoo.com,dune,delivered,250 2.0.0 OK qb35feee17
2027-01-07T09:56:00Z,m338,carla338@yahoo.com,birch,delivered,250 2.0.0 OK q120946187
2027-01-07T09:56:00Z,m339,dmitri339@yahoo.com,acme,deferred,452 4.2.2 <dmitri339@yahoo.com>: mailbox is full
2027-01-07T10:56:00Z,m339,dmitri339@yahoo.com,acme,deferred,452 4.2.2 <dmitri339@yahoo.com>: mailbox is full
2027-01-07T09:56:00Z,m340,bob340@gmail.com,birch,bounced,"550-5.1.1 The email account that you tried to reach does
550 5.1.1 not exist: <bob340@gmail.com> q84dd9b7c7 - gsmtp"
2027-01-07T09:56:00Z,m341,carla341@outlook.com,cobalt,bounced,550 5.7.1 Messages from [192.0.2.14] weren't sent. Your network is on our block list (S3150)
2027-01-07T09:57:00Z,m342,dmitri342@yahoo.com,acme,deferred,421 4.7.0 [TSS04] Messages from 192.0.2.231 temporarily deferred due to unexpected volume
2027-01-07T10:57:00Z,m342,dmitri342@yahoo.com,acme,delivered,250 2.0.0 OK qa96a45387
2027-01-07T09:57:00Z,m343,ann343@gmail.com,acme,delivered,250 2.0.0 OK q9f88ce7b7
2027-01-07T09:57:00Z,m344,ann344@yahoo.com,dune,delivered,250 2.0.0 OK qea9f47787
2027-01-07T09:57:00Z,m345,ann345@gmail.com,birch,bounced,"550-5.1.1 The email account that you tried to reach does
550 5.1.1 not exist: <ann345@gmail.com> q231a8f667 - gsmtp"
2027-01-07T09:57:00Z,m346,eve346@yahoo.com,acme,deferred,421 4.7.0 [TSS04] Messages from 192.0.2.143 temporarily deferred due to unexpected volume
2027-01-07T10:57:00Z,m346,eve346@yahoo.com,acme,deferred,421 4.7.0 [TSS04] Messages from 192.0.2.132 temporarily deferred due to unexpected volume
2027-01-07T11:57:00Z,m346,eve346@yahoo.com,acme,delivered,250 2.0.0 OK qfc9dbe167
2027-01-07T09:57:00Z,m347,eve347@yahoo.com,dune,delivered,250 2.0.0 OK q64db7eeb7
2027-01-07T09:58:00Z,m348,ann348@yahoo.com,birch,delivered,250 2.0.0 OK qa7574f97
2027-01-07T09:58:00Z,m349,ann349@yahoo.com,dune,delivered,250 2.0.0 OK q8b5718477
2027-01-07T09:58:00Z,m350,bob350@gmail.com,acme,delivered,250 2.0.0 OK q84953f6a7
2027-01-07T09:58:00Z,m351,eve351@gmail.com,cobalt,delivered,250 2.0.0 OK q168297197
2027-01-07T09:58:00Z,m352,ann352@gmail.com,dune,delivered,250 2.0.0 OK q26a5f6d67
2027-01-07T09:58:00Z,m353,eve353@yahoo.com,acme,delivered,250 2.0.0 OK q77f8e4a57
2027-01-07T09:59:00Z,m354,ann354@gmail.com,dune,delivered,250 2.0.0 OK qa914d6a47
2027-01-07T09:59:00Z,m355,bob355@yahoo.com,dune,delivered,250 2.0.0 OK qfe42a3f17
2027-01-07T09:59:00Z,m356,ann356@yahoo.com,dune,deferred,421 4.7.0 [TSS04] Messages from 192.0.2.176 temporarily deferred due to unexpected volume
2027-01-07T10:59:00Z,m356,ann356@yahoo.com,dune,deferred,421 4.7.0 [TSS04] Messages from 192.0.2.13 temporarily deferred due to unexpected volume
2027-01-07T11:59:00Z,m356,ann356@yahoo.com,dune,deferred,421 4.7.0 [TSS04] Messages from 192.0.2.252 temporarily deferred due to unexpected volume
2027-01-07T12:59:00Z,m356,ann356@yahoo.com,dune,delivered,250 2.0.0 OK qf928d497
2027-01-07T09:59:00Z,m357,bob357@yahoo.com,acme,delivered,250 2.0.0 OK q46d55e5a7
2027-01-07T09:59:00Z,m358,bob358@yahoo.com,birch,delivered,250 2.0.0 OK qbff853ff7
2027-01-07T09:59:00Z,m359,carla359@yahoo.com,acme,deferred,421 4.7.0 [TSS04] Messages from 192.0.2.43 temporarily deferred due to unexpected volume
2027-01-07T10:59:00Z,m359,carla359@yahoo.com,acme,deferred,421 4.7.0 [TSS04] Messages from 192.0.2.92 temporarily deferred due to unexpected volume
2027-01-07T11:59:00Z,m359,carla359@yahoo.com,acme,delivered,250 2.0.0 OK q380a74537
