normal 0.0 1.0 -0.08122808264515302 0.3976283380771002 0.46763028329059014 0.5323697167094098
normal -37.469724054544116 1.1462856561191747e+175 8.166518582458705e+175 3.3118558599239653e-187 0.9999999999994771 5.229366568136663e-13
normal -1.7720453689675566 1.1055468985729001e+272 -2.0826699866037615e+272 6.119441726918333e-274 0.029793523694383664 0.9702064763056163
normal 3.208045587035937e-90 0.020544057599574228 0.6484010717786008 9.59070630671373e-216 1.0 6.236550193123865e-219
normal -1.0584851863285194e+75 144.43723724521806 -1.0584851863285194e+75 0.00276204591011478 0.5 0.5
normal -0.013775214643586485 1160.4219528007845 30337.2551306115 1.3246806261839858e-152 1.0 5.871289028731126e-151
normal 2.2094944543164865e-190 9.679144573288212e+159 -8.974480085791052e+160 8.851623984753767e-180 9.136397721228248e-21 1.0
normal 0.0 24.92268644039726 375.09327361812086 1.0426239901514781e-51 1.0 1.7190223974037543e-51
normal -1.0 1.0 -2.528722105768722 0.12400490328503358 0.06316667488780003 0.9368333251122
normal 2.211016071984884e+92 2.047835565268876e-287 2.211016071984884e+92 1.9481167685895353e+286 0.5 0.5
normal 0.0 8.069817305592343e-175 -1.1181533346649312e-174 1.8929909205462632e+173 0.08293464346027528 0.9170653565397248
normal -1.740433133294344 1.0 -1.1989487720865233 0.34454134200070136 0.7059131129845997 0.2940868870154003
normal -60.61573503028736 1.0 -60.69908820272658 0.3975588089119521 0.46678536092955175 0.5332146390704483
normal 3.187159739490573e-227 1.0 -1.36149790122461 0.1579026143713681 0.0866781981714385 0.9133218018285615
normal -0.05847317319888277 0.6960269969663627 -0.4946246502713995 0.47099662387255053 0.2654508616175112 0.7345491383824888
normal -1.8740262937995754e-169 1.0 -1.9285419166888187 0.06212694448998613 0.026893877862116312 0.9731061221378837
normal 0.0 8.868575204686566e-163 1.9544569113710155e-161 1.550153234578168e+56 1.0 6.225390278187093e-108
normal 0.0 1.7932451050620365e-43 -1.4445955801085941e-43 1.608244425634853e+42 0.21024362617208958 0.7897563738279104
normal 0.0 1.0 -0.09830394750726623 0.39701930739035485 0.46084547185459146 0.5391545281454085
normal -1.5475007241955398e+190 1.0 -1.5475007241955398e+190 0.3989422804014327 0.5 0.5
normal 3.659613834515711e-05 1.0 -12.924384943037927 2.1305365436196596e-37 1.638761490807072e-38 1.0
normal 0.0 1.0 -0.04669290978542706 0.3985076248265243 0.4813789906777923 0.5186210093222077
normal -6.138431736369231e+221 2.5803943933660147e+155 -6.138431736369231e+221 1.546051570361031e-156 0.5 0.5
normal 0.0 3.992574059910241 -0.1286793994439142 0.09986918891613927 0.48714444211608626 0.5128555578839138
normal -47.55969636147857 1.0 -60.82597566478941 2.4224921318625512e-39 1.815848799123314e-40 1.0
normal 0.0 1.0 0.28312610239609315 0.3832687923949696 0.6114599134742295 0.38854008652577054
normal 2.6333749584715613e-119 355.1429621083993 -27.862337289146428 0.0011198769608572864 0.4687335145275825 0.5312664854724175
normal -1.0 1.0 -20.267130999804312 9.794985886398721e-82 5.070194693269154e-83 1.0
normal 0.0 3.329669208708657e+269 2.180122107883483e+270 5.878664729493712e-280 0.9999999999707584 2.924164897992908e-11
normal 0.07704748219949699 0.0017287065617760048 0.08331186474743846 0.32487937037830167 0.9998548130610165 0.00014518693898346805
normal 5.852884531710893e+239 1.0 5.852884531710893e+239 0.3989422804014327 0.5 0.5
normal 0.0 1.0 35.76987707423578 5.813887541049524e-279 1.0 1.6240911901037328e-280
normal -0.1079699056125949 2.246224310810364e-182 -0.1079699056125949 1.7760571750623934e+181 0.5 0.5
normal -1.0 1.0 -2.5716215285864443 0.11602661810661076 0.05801917530798715 0.9419808246920128
normal -0.0028234412378709533 31.942759999512653 46.33321360390554 0.004361242291586513 0.926553792723557 0.07344620727644302
normal 1.0 1.0 6.14480231589623 7.132499135701685e-07 0.9999998660986681 1.3390133194219417e-07
normal -1.0 1.4954616332352935e-208 -1.0 2.66768649583044e+207 0.5 0.5
normal -4.1375466472779415e+197 834.8568700483065 -4.1375466472779415e+197 0.0004778570970834187 0.5 0.5
normal -1.2894032660241413e+161 6.11680246921682e+178 -1.1306134628523412e+180 4.2303650528960325e-254 1.3958880895600005e-76 1.0
normal 0.0 0.821672300310985 0.07827447547762471 0.48332674139938225 0.5379467964440648 0.46205320355593515
normal -0.006756234014326091 4.076731924671513e-130 -0.006756234014326091 9.785835511702868e+128 0.5 0.5
normal 0.0 2.901158313872439e+249 2.685566847284834e+249 8.959125560522459e-251 0.8226958741995012 0.17730412580049879
normal 548.5779870370826 1.059040608773835e+236 -9.521818716483905e+235 2.5145504743240266e-237 0.18430008621870989 0.8156999137812901
normal -6.922600053868093e-77 39.46091514058916 -127.08437699086149 5.656613131584955e-05 0.0006398076921980642 0.9993601923078019
normal 0.0 3.0301245641935876e-219 1.0316311323152552e-217 2.6303909221596447e-34 1.0 2.3390685508045725e-254
normal 1.0 1.9597675326835448e-62 1.0 2.0356612391427562e+61 0.5 0.5
normal 0.0 1.0 1.837755351508286 0.07371043522769943 0.966950768251734 0.033049231748266045
normal -1.0 671.8079968926471 -1105.5600849146267 0.00015369464086037078 0.050071540248220775 0.9499284597517792
normal 1.3437076676652543e-221 2.4643435667824977e+237 -2.016074397292004e+237 1.1584454406210827e-238 0.20665063231718797 0.7933493676828121
normal 0.0 9.234669386641885e+73 -3.808537364575518e+74 8.751332454279281e-79 1.8603462927556827e-05 0.9999813965370724
exponential 0.007770745063328701 0 771.3868837876944 1.9372809473222373e-05 0.9975069559848713 0.0024930440151286824
exponential 135.0626892537899 0 3.924126527472129e-18 135.0626892537898 5.300030817725216e-16 0.9999999999999994
exponential 1.0 0 207.26321358097988 9.699068805598646e-91 1.0 9.699068805598646e-91
exponential 1.6769785401427337e-211 0 1.8726519669363334e+213 0.0 1.0 4.1141883355062406e-137
exponential 1.0 0 24.75207689794114 1.779547511549688e-11 0.9999999999822046 1.779547511549688e-11
exponential 49.94866291772441 0 14.018270686604472 4.0568292634087606e-303 1.0 8.121997720121522e-305
exponential 4.065511885173722e+78 0 6.930630685605676e-83 4.064366525089315e+78 0.000281725922038165 0.9997182740779619
exponential 5.4502021878436286e+253 0 7.786425325980068e-255 3.565401902736536e+253 0.34582208515328744 0.6541779148467125
exponential 1.0 0 62.51341350349574 7.092012142404985e-28 1.0 7.092012142404985e-28
exponential 4.186582201971848e+135 0 2.573428890255284e-164 4.186582201971848e+135 1.0773871589982936e-28 1.0
exponential 1.122704187356857e-278 0 8.209287046298968e+279 1.054573e-318 1.0 9.39313770991263e-41
exponential 3.797103992546072e-248 0 1.7774324607183147e+250 0.0 1.0 7.771226734449809e-294
exponential 0.06637630262171192 0 5.179398303844172e-15 0.06637630262171189 3.437893092143421e-16 0.9999999999999997
exponential 29.409388383084295 0 3.4792138506755656e-30 29.409388383084295 1.0232155140232396e-28 1.0
exponential 9.353962900961016e-237 0 4.968799192935832e+226 9.353962896613484e-237 4.6477963302245796e-10 0.9999999995352203
exponential 1.0 0 663.8245818215048 5.06578977648136e-289 1.0 5.06578977648136e-289
exponential 5.768894208261133e-193 0 2.1263901407906115e+195 0.0 1.0 0.0
exponential 1.0 0 6.375550750119084 0.0017026817853255634 0.9982973182146745 0.0017026817853255634
exponential 7.592445547692705e+119 0 8.086071556530976e-118 1.7935710014090506e-147 1.0 2.362309996354344e-267
exponential 396.9565306136069 0 1.2539582994585435e-27 396.9565306136069 4.977669360872018e-25 1.0
exponential 4.208264397302315e+239 0 2.0270844177496707e-237 1.4089097228759367e-131 1.0 0.0
exponential 46.85753390473497 0 1.4518228315946836e-21 46.85753390473497 6.802883755511622e-20 1.0
exponential 1.0 0 6.738932289528355e-24 1.0 6.738932289528355e-24 1.0
exponential 1.0 0 34.10573269158818 1.5419436072868667e-15 0.9999999999999984 1.5419436072868667e-15
exponential 1.0 0 17.341546139969903 2.9421323394414734e-08 0.9999999705786766 2.9421323394414734e-08
exponential 0.010270355410591616 0 7.339875120297695e-15 0.010270355410591616 7.538312615481621e-17 0.9999999999999999
exponential 1.0 0 0.6788944629314598 0.5071773859410608 0.49282261405893923 0.5071773859410608
exponential 215.26768819899834 0 1.706978622613992e-05 214.47812282038407 0.003667830435770663 0.9963321695642293
exponential 1.5972946137954036e-206 0 3.526319953616638e+207 5.513612157106567e-231 1.0 3.4518442055003396e-25
exponential 1.0 0 1.159015408334425e-29 1.0 1.159015408334425e-29 1.0
exponential 1.0 0 94.68699616034078 7.550227878657844e-42 1.0 7.550227878657844e-42
exponential 0.014176178528770367 0 6.030197517645429e-10 0.014176178528649181 8.548515657352411e-12 0.9999999999914515
exponential 408.31562412333705 0 1.7507339803898502e-20 408.31562412333705 7.148520378768158e-18 1.0
exponential 5.7024460459141065e+122 0 1.9830532573899887e-121 4.415065659919357e+73 1.0 7.742406722257061e-50
exponential 1.0 0 0.19593422380794107 0.8220663052910696 0.17793369470893045 0.8220663052910696
exponential 3.398052845511908e+79 0 4.135754623432502e-79 2.6783484820929834e+73 0.9999992117990497 7.882009503267443e-07
exponential 0.0015816714109611724 0 386407.43891478196 5.909243176660303e-269 1.0 3.736075101129438e-266
exponential 0.04168088219117065 0 30.62403361178501 0.011630207705680268 0.7209702123784721 0.27902978762152786
exponential 0.07572515279115195 0 5941.898349958281 2.9372036679398345e-197 1.0 3.878768889434357e-196
exponential 0.029671531668299892 0 1278.0635233732378 1.0068857419355083e-18 1.0 3.3934403966453565e-17
exponential 3.2749041217493605e+182 0 1.3357282800824572e-183 2.1145676860773745e+182 0.3543115744873066 0.6456884255126935
exponential 28.778719378780224 0 0.06963167047081048 3.8795761159430264 0.8651928855874107 0.1348071144125893
exponential 4.6798548250073766e+182 0 4.2100875587270655e-182 1.2986811606190193e+174 0.9999999972249541 2.7750458276597763e-09
exponential 1.0 0 2.891646146275887 0.05548480129490612 0.9445151987050939 0.05548480129490612
exponential 0.0025886708790239014 0 5197.995897257166 3.708971147103845e-09 0.9999985672295474 1.4327704526511187e-06
exponential 1.0 0 42.02486617018543 5.608316563537412e-19 1.0 5.608316563537412e-19
exponential 2.608207754747953e-94 0 3.4400239085715834e+94 3.309200563365085e-98 0.9998731235823779 0.0001268764176220645
exponential 1.0 0 7.643036391745515e-14 0.9999999999999236 7.643036391745224e-14 0.9999999999999236
exponential 1.0 0 0.22797223973530611 0.7961463607623983 0.20385363923760166 0.7961463607623983
exponential 1.0 0 4.5134786606231904e-05 0.999954866231953 4.5133768047075114e-05 0.999954866231953
gamma 16630285609269.535 4.093551968166173e-40 6.807677545325926e-27 492439330850.2766 8.336734429079834e-23 1.0
gamma 0.062263567931196986 155.94085643223048 6.396169083172161e-66 6.409445008635508e+59 6.584250688914613e-05 0.9999341574931109
gamma 5.8561914210408e-59 1.0 4.801482003543435e-299 1.2196633074369542e+240 1.0 4.0192611329440034e-56
gamma 1.2412876289674713e-56 1.1883701461851977 4.948828139856667e-129 2.5082455763020754e+72 1.0 3.6621670842850195e-54
gamma 8.03608515915926 1.0 7.895900818550333 0.14157680240271972 0.5272444479026628 0.4727555520973372
gamma 189248171274.79074 0.001650056199483622 312270180.9219117 0.0005536563332188243 0.5347856904539093 0.4652143095460906
gamma 3.449454454013693 1.9638587694936624e+163 7.928127673654379e+164 4.081153508562243e-178 0.9999999999999915 8.518758673869731e-15
gamma 193706817717146.22 3.925979354804657e-141 7.604897408376559e-127 2.178716993198006e+89 1.0 8.367353039236617e-46
gamma 820296027099472.8 0.0196239153405266 16097419814270.93 7.091419465401133e-07 0.5172432957261196 0.4827567042738804
gamma 201889.16055217592 0.03908460663457662 7891.764431196624 0.02267669494273373 0.5231353025791794 0.47686469742082055
gamma 4.021441968616465e-102 0.0582755912022435 1.6011100398163699e-125 2.5116587046557286e+23 1.0 1.1418186823968973e-99
gamma 0.0031722709757860874 1.1032963389475303e+141 5.673719776135883e-69 1.2144319195105018e+65 0.21720547995714554 0.7827945200428544
gamma 802033660417512.4 0.0040230165321720876 3226596414212.298 9.025798648477249e-57 1.0 6.70871605777067e-53
gamma 13.23422845411714 6.942430357342221e+266 2.7204806078282275e+268 4.927527305055375e-274 0.9999995101242454 4.898757545771465e-07
gamma 2445.359583445925 1.6165133981058666 3999.3408445361174 0.004173804078916179 0.7206377687062961 0.2793622312937039
gamma 0.11331835039830132 4.5135854835877696e-175 4.8784983025733306e-176 1.7125242253971912e+174 0.8126306200196276 0.18736937998037237
gamma 412452776507974.3 1.6443698402455058e-160 6.782249733546553e-146 1.5832274391005922e+151 0.977807644033393 0.02219235596660693
gamma 9.137349948842843e-203 1.0 0.03624051596821576 2.4315702981879437e-201 1.0 2.5367811709056223e-202
gamma 41403537.90005401 1.0 41414467.421348475 1.4651757705516539e-05 0.9552902961939295 0.04470970380607049
gamma 4.611045572418546e-99 1.2177313842343926e+16 2.352870991132092e-119 1.959752825291932e+20 1.0 1.4276402301853905e-96
gamma 0.0014515004312237135 1.0 1.1041811379743036e-149 7.997032597558774e+145 0.6083479111711743 0.39165208882882574
gamma 7.7798991186199435 1.3219091786881733e-247 9.344631611320227e-247 1.1380432647173128e+246 0.44342752576050387 0.5565724742394962
gamma 2.0870631283934125 124.3532339623745 144.7905158648162 0.0028476100108976916 0.2992580913840586 0.7007419086159413
gamma 439476160593606.94 1.0 439476313489292.25 5.354443792394692e-20 0.9999999999998488 1.5116189962154154e-13
gamma 0.03902401146140428 3.953004361967669e+29 3.924870917524466e-24 8.676840093571757e+19 0.00872680077314752 0.9912731992268525
gamma 0.002073104939086136 1.0 7.542786230797226e-242 8.704332302821718e+237 0.3166984777478225 0.6833015222521774
gamma 34.05291991976401 10.076936909926916 348.7013877635745 0.006630641366411078 0.5600124374848549 0.43998756251514515
gamma 8.631585256545785e-163 1.0 2.792152773347357 1.8946755262016828e-164 1.0 1.469667957095182e-164
gamma 0.0191547078732571 5.672609155332141e+252 2.9321098088787356e-285 3.374421031990795e+272 5.165400105631835e-11 0.999999999948346
gamma 8.614545040765019e-186 2.289682418654297 3.727850337128929e-94 2.3108612904775748e-92 1.0 1.8553866213804678e-183
gamma 261582206114126.12 0.010132279841483054 2650427853489.6733 2.0330625131085538e-119 1.0 1.4572028704471515e-115
gamma 13.606569359281925 5.314006369008855e+162 5.945558620639546e+163 1.9268198263487684e-164 0.27190863809900295 0.7280913619009971
gamma 1.2737551984496088e-62 1.6801224902315515 1.4523641678362649 3.6947848917410267e-63 1.0 3.526659845603823e-63
gamma 8385387045.656237 0.002786155134017746 23366043.160504043 1.2098934764412153e-34 1.0 2.561470886432445e-33
gamma 16771352079568.865 0.02241795813536056 375979457221.50604 4.3110221452277325e-06 0.4498493333733042 0.5501506666266958
gamma 2.905038667671454e-285 1.0 0.09132788318890833 2.903255985856501e-284 1.0 5.535167030225739e-285
gamma 323.0041105918078 1.0 334.72572249649653 0.017398853246637203 0.7463252173472549 0.2536747826527451
gamma 4.118836438906294e-111 2.4780471105768958e+244 5.5048304301769455e+190 7.482222188584108e-302 1.0 5.064695272530003e-109
gamma 5.99397944739903e-102 1.0 6.2459177809784534e-58 9.596635206523715e-45 1.0 7.860552097665196e-100
gamma 840223114814255.6 3.435445719656809e-236 2.88654271683838e-221 3.866995736127047e+155 1.0 2.1082353187694404e-74
gamma 1009.2528422368107 121.36255125288076 122607.82426277675 0.00010330886163787278 0.5168336731557699 0.48316632684423005
gamma 1.4536265786168997e-164 1.0 0.0008986942135932321 1.616034439401881e-161 1.0 9.358812118404648e-164
gamma 1.5274602941439728 6268627.877868738 161115460.2811428 6.858285280287684e-18 0.9999999999561411 4.3858960771169614e-11
gamma 7857.818285874734 170.0579078799432 1357915.1426784599 9.404666763088601e-06 0.923786170162699 0.07621382983730096
gamma 404717069407257.44 55.62048385061116 2.2510559334649724e+16 3.547634380234074e-10 0.5397291238780528 0.46027087612194717
gamma 1145.7732430433682 0.004032136996217637 4.623667035443004 2.9192898858488046 0.5148900473122526 0.48510995268774737
gamma 83440.08696126899 1.000125210166114e-96 8.28746915928458e-92 1.8899386268690523e+92 0.02292883697284058 0.9770711630271595
gamma 0.48756199577262865 0.00774992202451211 1.4253032029703404e-48 1.940462141618229e+25 5.67260559615261e-23 1.0
gamma 1.189060088083029 0.0024031835633602614 0.09750542885879479 2.178294467436702e-15 1.0 5.258767095708133e-18
gamma 6.723510685505402 3.0509883125193124e+29 1.011286921602808e+30 2.628501801588331e-31 0.06608387490494165 0.9339161250950584
beta 4.675744273819574 2795.554933722816 0.0016221704352766938 521.8071731429562 0.5368711315620722 0.46312886843792783
beta 1.1601889797752285 62.71484060659554 0.020296539664419577 19.808080354037525 0.6645775204667023 0.33542247953329773
beta 251.4803584248252 3.7803162889055515 0.9839085183274533 46.92675453675218 0.3698455724266647 0.6301544275733353
beta 77.4278004438988 9.698228782413972e-243 0.9999910812476345 1.0866565077226303e-237 6.5055194828360165e-242 1.0
beta 1.3720729218771621e-108 0.12731306999013872 0.8294948600053996 7.744906125333716e-108 1.0 8.786522314167456e-108
beta 2.1416679218842622 22.452904833725636 0.19461155019305 1.1490325729463222 0.9503037839973005 0.04969621600269943
beta 1.0698802366472722 111134293331264.75 6.268510484595281e-176 630.942544453436 3.696740830990348e-173 1.0
beta 167280.04949089445 609356273971231.4 2.744532658074472e-10 591646444488.7673 0.46114281277879465 0.5388571872212053
beta 1.0713258060731836 4.146168011808599 0.1955190739301318 2.1568815307131946 0.565324932591424 0.434675067408576
beta 2.6922638058271977e-101 442014668918506.5 9.722488358600035e-16 1.801784673939833e-86 1.0 1.7634178817789023e-101
beta 508261430030.79614 0.18474996352925296 0.9999999999683403 1085.656010839853 2.0382661740937552e-09 0.9999999979617338
beta 8832.591741538705 734963287632968.2 1.1799929315223494e-11 731777204886.7124 0.043621660259296854 0.9563783397407032
beta 0.0666153338374229 303.0516817686867 0.9999742721686927 0.0 1.0 0.0
beta 30.734646142680965 1.006761188013594 0.914679427955218 2.190434400505863 0.06530592838461799 0.934694071615382
beta 2.1515022789869263e-127 41.76397093157272 0.42163223524710747 1.0334798596695288e-136 1.0 1.3879453648887457e-138
beta 276.14388743098823 3131.9387498015726 0.09969681631464818 0.06296685179309087 0.9999168048260566 8.319517394334452e-05
beta 37.054352241011216 2.74526554638485e-270 0.9989488326968665 2.51445845719372e-267 7.4653645058868265e-270 1.0
beta 59.42949587736343 0.8139211591026883 0.9999999999999997 18326.288819301175 0.9999999999925007 7.499350855634399e-12
beta 0.03287306485493235 1.4512536324836132e-74 3.415483176788124e-253 2.1327599075122827e+170 2.2159192081365754e-81 1.0
beta 5934361.584845191 55.24371626498397 0.9999951917006348 34.5864142923281 0.9999939910309673 6.00896903265139e-06
beta 1.5092359357601202 0.3133576834050977 0.8331677602018474 1.1532014894028897 0.34022627115673665 0.6597737288432634
beta 3.5994706392396116e-71 59.01087882905031 0.0662582688091202 1.0181863025556704e-71 1.0 1.3415789818858314e-73
beta 5.354716289827375 6.195833145651315 0.462812010254017 2.660940539439715 0.5037103878122499 0.4962896121877502
beta 0.0017340697384701116 321.93343714676985 0.017572477179805954 0.0003349274612017219 0.9999991129860892 8.87013910757908e-07
beta 117.4751976889927 4.6292846435264164e-85 0.9999999999503458 9.323053125244993e-75 8.511753699461714e-84 1.0
beta 8180403281569.117 4.832303216709186 0.9999999999911169 1.640670195661545e-13 2.1156090367935266e-26 1.0
beta 58.952763872473525 411385494623987.7 1.2148260081559957e-13 11753793753741.545 0.11695391076419052 0.8830460892358095
beta 13.386586848712117 0.012001085869179594 0.9221504018538492 0.05687951415214702 0.002471904613225239 0.9975280953867748
beta 10.287653884821212 1.913019071149628 0.9999999999903817 8.474323041205227e-09 1.0 4.2607329257234164e-20
beta 891.1564935919525 5349.770632176332 0.14252254443102097 90.04830979903276 0.4791332078307206 0.5208667921692793
beta 2.1379893381483566 16500073122799.094 4.0418285788525776e-107 1.4332910248013912e-93 2.709609689107427e-200 1.0
beta 4.709145708751285e-33 232687087075713.56 4.0568187369623583e-143 1.1607976629188448e+110 1.0 1.3854840590369896e-30
beta 60.36587539752483 151.0765419195301 0.2844918204190364 12.844845203673426 0.49580909821352515 0.5041909017864749
beta 1.2508313891763865 7.26509769595482 0.9999999999971619 6.111497808318179e-72 1.0 2.3874168318842573e-84
beta 302787996160314.06 4697331.694729971 0.9999999844929984 36456197043.33436 0.8216585163614983 0.1783414836385017
beta 148060171854139.22 2943895127.251325 0.9999801040959962 2.5466882075007136e-273 2.5904833605168268e-284 1.0
beta 10.492970567211847 2.1855272456214294 6.917179221758945e-125 0.0 0.0 1.0
beta 341362335022191.3 46.83897912746822 0.9999999999998611 19555393677434.137 0.4474970509623057 0.5525029490376944
beta 0.6927313565262653 794.2052423288258 0.009793117262718693 0.1314497366360814 0.9998416744794404 0.0001583255205596328
beta 106552117777495.52 1.5176395452983976e-63 0.9999999999999919 7.895759403574952e-50 4.208376768183006e-64 1.0
beta 59.93780543728598 2.1522023291313972e-185 0.9998889049288358 1.9246178871479052e-181 9.576231725242638e-185 1.0
beta 0.009089055944518065 87.59847391009005 0.01736033914481727 0.11593085002299362 0.9991138696343379 0.0008861303656620717
beta 135665.04877447494 5.2534575044163435e-166 0.9999443794949615 4.989557378212289e-165 3.2849706813532396e-170 1.0
beta 792629044.3371108 685651176827.1139 0.0011551243563122948 3.073947024306621e-18 1.0 1.1762713123790307e-26
beta 3963.973474400103 9.308179171154059 0.9973157539173299 411.1434850456709 0.2969212677680735 0.7030787322319265
beta 0.04070764077482698 393086459246505.6 1.4428984277480724e-17 2323595329951839.5 0.8281087003785728 0.1718912996214272
beta 5.286045423310475 5778.1618730067175 0.0015599406965372477 232.95934446684387 0.9316670046223743 0.06833299537762569
beta 0.00872197406907735 169966057.9974694 2.514834683967872e-09 2256378.0864214567 0.9942359211733458 0.005764078826654178
beta 4.478090028667928 434271309185890.56 2.7630983100369674e-14 1341111413108.513 0.9958081751101441 0.004191824889855891
beta 0.002986428515070783 209.4313550544165 5.456623206284561e-11 51910140.833855465 0.9484709943601219 0.05152900563987802
poisson 540267947293227.44 0 540267964119532 1.3207195600153286e-08 0.765439291562496 0.23456070843750404
poisson 2927206861.846817 0 2927206740 7.373645701379927e-06 0.4991064589987709 0.5008935410012291
poisson 0.03968931740807862 0 0 0.9610879860798349 0.9610879860798349 0.03891201392016504
poisson 0.14363442439482613 0 0 0.8662043533647764 0.8662043533647764 0.1337956466352236
poisson 466800803027.3984 0 466799551783 1.0915653161989133e-07 0.03352260004979397 0.966477399950206
poisson 6.217120997133886e-64 0 0 1.0 1.0 6.217120997133886e-64
poisson 251351423881275.2 0 251350960229302 4.800543252196917e-194 2.599401195313832e-188 1.0
poisson 12214960.451200798 0 12211111 6.224121164436457e-05 0.1353859588522082 0.8646140411477918
poisson 241939239941333.66 0 241939235971774 2.482642594223941e-08 0.3992824014135751 0.6007175985864249
poisson 0.001569915406324453 0 0 0.9984313162662422 0.9984313162662422 0.001568683733757839
poisson 155.14872131718664 0 154 0.0319936107379923 0.48455771078696963 0.5154422892130304
poisson 5.821526906984538e-173 0 21 0.0 1.0 0.0
poisson 0.3796301716604864 0 5 4.495221246838583e-05 0.9999969939073988 3.0060926012262138e-06
poisson 36.133869418425476 0 36 0.06632018056907607 0.5352902684875561 0.4647097315124438
poisson 810.8598019877135 0 900 0.00011743028454910527 0.9990266114293406 0.0009733885706594352
poisson 131.865544956219 0 113 0.009074550338532371 0.0521983103568429 0.9478016896431571
poisson 108375291007.78566 0 108375207723 1.1736726715943397e-06 0.4001393752335748 0.5998606247664252
poisson 104490529806077.28 0 104490469278338 9.502464724303973e-16 1.5971706647492178e-09 0.9999999984028294
poisson 1.960627796577586e-160 0 0 1.0 1.0 1.960627796577586e-160
poisson 625763711080675.1 0 625764600057135 9.264795877375874e-283 1.0 6.516475404727157e-277
poisson 3.3655925786367824e-161 0 0 1.0 1.0 3.3655925786367824e-161
poisson 0.04130968176180071 0 16 3.298142594070737e-36 1.0 8.032857798475287e-39
poisson 41906451543.10285 0 41906821261 3.8148236202094373e-07 0.9645448666566304 0.03545513334336956
poisson 575.0756931306266 0 708 9.244789726898895e-09 0.9999999614619441 3.853805581505703e-08
poisson 6.685620528666998e-96 0 0 1.0 1.0 6.685620528666998e-96
poisson 730.5955514930663 0 733 0.014675477798084691 0.5452013786406738 0.4547986213593263
poisson 394.8773385376292 0 395 0.02006834792157351 0.5158392926149191 0.4841607073850809
poisson 65.74141772750524 0 65 0.04921234408547701 0.4963346477602291 0.5036653522397708
poisson 65.83954329442564 0 315 2.6071856289766103e-108 1.0 6.854664239868208e-109
poisson 11.695821477999472 0 8 0.07232602430508933 0.17598535882712346 0.8240146411728766
poisson 585609819890.5668 0 585609683809 5.131440480288109e-07 0.4294301748103278 0.5705698251896721
poisson 10.469652559743354 0 60 5.356103933484571e-26 1.0 1.1053490940669833e-26
poisson 14439773437.39107 0 14439724619 3.0569698769244904e-06 0.342278012190164 0.6577219878098359
poisson 1.0819699470379236 0 76 7.162030185791704e-110 1.0 1.0205304854141827e-111
poisson 781103905093140.9 0 781104051333478 1.6187232271882465e-14 0.9999999164028972 8.359710274591788e-08
poisson 690005388573589.8 0 690005510271534 3.3158876898019436e-13 0.9999981974840032 1.8025159968355638e-06
poisson 0.002091678494418464 0 39 1.5445744153077165e-151 1.0 8.077294794022522e-156
poisson 109140370822793.73 0 109140365751890 3.394347426000748e-08 0.3136991587766685 0.6863008412233316
poisson 552.8146219545538 0 554 0.016925375582166786 0.5313769830021208 0.4686230169978792
poisson 252.93275530447417 0 252 0.025079468100236122 0.49332563637990634 0.5066743636200937
poisson 289712394411630.56 0 289712261505363 1.3496588815504678e-21 2.895966426922686e-15 0.9999999999999971
poisson 377480516396067.6 0 377480791665986 5.289752308589101e-52 1.0 7.218282997714953e-46
poisson 2.9354917497397285e-119 0 0 1.0 1.0 2.9354917497397285e-119
poisson 0.0032273558820059677 0 0 0.9967778464329099 0.9967778464329099 0.0032221535670901437
poisson 3.989552641282445e-151 0 29 0.0 1.0 0.0
poisson 16.94545370416534 0 13 0.06669515150328532 0.2044881661871967 0.7955118338128033
poisson 1.815254970630618e-46 0 0 1.0 1.0 1.815254970630618e-46
poisson 7.46507143968017 0 12 0.03581222639049986 0.95859831168097 0.04140168831903006
poisson 259738919836590.03 0 259738948248617 5.2332208941213735e-09 0.9610433851549973 0.03895661484500273
poisson 0.23310844510488637 0 0 0.7920676730047767 0.7920676730047767 0.20793232699522335
binomial 1 1.226832775040511e-10 0 0.9999999998773167 0.9999999998773167 1.226832775040511e-10
binomial 1 0.9999999999724224 0 2.75776068647815e-11 2.75776068647815e-11 0.9999999999724224
binomial 13 0.42184361694144235 5 0.21463401777750019 0.5095970778967938 0.49040292210320624
binomial 6 3.3578566746735058e-15 2 1.6912802171473895e-28 1.0 7.572102087855535e-43
binomial 83720793189547 3.7724316637574497e-06 315830808 2.2447363518561224e-05 0.49635272935467606 0.5036472706453239
binomial 2 1.9215922691497895e-05 0 0.9999615685238686 0.9999615685238686 3.8431476131310904e-05
binomial 583631597343978 0.970502245361837 566415778526776 7.666517980910517e-08 0.7564331767053314 0.2435668232946686
binomial 115305675654542 9.947575002256618e-13 114 0.037256965537243995 0.4987202141004474 0.5012797858995526
binomial 519 0.00019905653581195925 2 0.004805309261258355 0.999830802605616 0.00016919739438400663
binomial 17 1.4132180031129195e-06 7 2.1894394421187275e-37 1.0 3.867704977228679e-43
binomial 343798947915830 2.540701937411259e-07 87363027 1.398570360106961e-05 0.932397642399383 0.06760235760061696
binomial 1 0.8610536542626874 1 0.8610536542626874 1.0 0.0
binomial 6 3.414039767056283e-14 5 2.782877746532801e-67 1.0 1.5834758822532137e-81
binomial 165888514281668 1.5285949965165144e-08 2535711 0.0002503939814337661 0.48700927648975767 0.5129907235102423
binomial 20721 0.22740671657515044 4709 0.006604634577103108 0.48344943705853916 0.5165505629414608
binomial 1 1.68534012477833e-07 0 0.9999998314659875 0.9999998314659875 1.68534012477833e-07
binomial 2 0.9999999999999007 2 0.9999999999998015 1.0 0.0
binomial 127 3.1756204447169144e-13 17 1.811548566094495e-192 1.0 3.51559429411642e-204
binomial 318115553583285 0.9999999999999967 318115553583271 8.934489277972434e-12 9.610143327337133e-12 0.9999999999903899
binomial 350 1.28478791210447e-13 0 0.9999999999550324 0.9999999999550324 4.49675769226483e-11
binomial 1 0.8410570725990569 1 0.8410570725990569 1.0 0.0
binomial 28756770121 0.9980858822295217 28701726230 5.382240214061079e-05 0.4975265120297493 0.5024734879702507
binomial 459854179112962 1.035545151525375e-15 0 0.6211393875772735 0.6211393875772735 0.37886061242272656
binomial 64 0.9895994568992671 63 0.3444936598927874 0.48784114049186056 0.5121588595081394
binomial 1 0.5862390733817864 1 0.5862390733817864 1.0 0.0
binomial 6 0.9999999999999964 6 0.9999999999999787 1.0 0.0
binomial 200916866689 0.999999725910785 200916811598 0.0016923344143265988 0.4634683009477202 0.5365316990522798
binomial 219714464848449 0.9998940023750513 219691170644226 9.621492392565163e-239 4.4843231637057424e-235 1.0
binomial 250 0.15308912838537048 38 0.07003971552310083 0.5240488970201359 0.47595110297986415
binomial 5133076046 0.9999999999999959 5133076037 2.27056885573404e-48 2.270573643414539e-48 1.0
binomial 712 1.0870929409520908e-07 25 6.964077869240728e-129 1.0 2.0003911755567034e-134
binomial 1 0.9995399719506394 1 0.9995399719506394 1.0 0.0
binomial 96 0.9999999998379093 93 6.0847889743962685e-25 6.084788997327454e-25 1.0
binomial 2 5.864731140979342e-15 0 0.9999999999999882 0.9999999999999882 1.172946228195865e-14
binomial 114279859811 1.012309726412548e-09 441 1.8657353043339067e-117 1.0 6.607377278270178e-118
binomial 6389 0.9479568480822791 6028 0.006162279455328602 0.05879171030900215 0.9412082896909979
binomial 79 0.9525305391647569 71 0.021289757989427872 0.03383593651006786 0.9661640634899321
binomial 3 2.227630819892847e-06 0 0.9999933171224273 0.9999933171224273 6.682877572672386e-06
binomial 142 3.093281279685415e-14 0 0.9999999999956075 0.9999999999956075 4.39245941714371e-12
binomial 16 0.9999999998711113 16 0.9999999979377812 1.0 0.0
binomial 359879606437823 0.46991860082525694 169114109130659 1.8892562683016507e-08 0.10265114825952923 0.8973488517404707
binomial 1164743254 0.9999702936822462 1164705388 2.442080707313815e-68 2.8223712775639057e-67 1.0
binomial 127463530094881 7.287715233985112e-13 92 0.04137687536996269 0.4906846658480278 0.5093153341519722
binomial 594936754409 0.637329325499819 379175977324 1.1343674312409791e-51 1.0 2.9088897910034123e-47
binomial 15 1.1275453738005454e-11 0 0.9999999998308682 0.9999999998308682 1.6913180605673255e-10
binomial 4227 9.628055625149238e-06 0 0.9601190545540201 0.9601190545540201 0.03988094544597987
binomial 367653990212277 0.8965830031457377 329632327598397 2.1184694993135175e-08 0.9370395035149177 0.06296049648508228
binomial 441923569019967 0.9999999999745616 441923569008720 0.0037572886241354956 0.4818518109862798 0.5181481890137202
binomial 761847326955389 3.1219988365145924e-07 237472454 1.3844398784469282e-134 8.738530759918195e-132 1.0
binomial 9417 0.999991136358384 9417 0.9199193433818774 1.0 0.0
normal -1e+290 1e-290 -1e+290 3.989422804014327e+289 0.5 0.5
normal 0.0 1e-290 -3.7000000000000003e-289 2.1200065515245386e-08 5.7255712225243954e-300 1.0
normal 0.0 1e-290 0.0 3.989422804014327e+289 0.5 0.5
normal 0.0 1e-290 3.0000000000000005e-290 4.431848411938003e+287 0.9986501019683699 0.0013498980316300933
exponential 1e-290 0 5e-324 1e-290 0.0 1.0
exponential 1e-290 0 9.999999999999999e+289 3.678794411714424e-291 0.6321205588285577 0.36787944117144233
exponential 1e-290 0 7.249999999999999e+292 0.0 1.0 1.36930634e-315
exponential 1e-290 0 1e+293 0.0 1.0 0.0
gamma 1e-300 1e-290 5e-324 2.0240225330731062e+23 1.0 7.611317928820648e-299
gamma 1e-300 1e-290 1e-290 3.678794411714423e-11 1.0 2.193839343955203e-301
gamma 0.01 1e-290 1e-292 9.508857180865052e+289 0.9603474235215091 0.039652576478490804
gamma 0.01 1e-290 1.31e-290 2.0770498282539146e+287 0.9986498920652186 0.001350107934781363
gamma 1.0 1e-290 5e-324 9.999999999999999e+289 4.940656458412465e-34 1.0
gamma 1.0 1e-290 1e-290 3.678794411714423e+289 0.6321205588285577 0.36787944117144233
gamma 1.0 1e-290 5e-290 6.737946999085469e+287 0.9932620530009145 0.006737946999085469
gamma 500.0 1e-290 5e-324 0.0 0.0 1.0
gamma 500.0 1e-290 5e-288 1.783826786951178e+288 0.50594714617076 0.4940528538292401
gamma 500.0 1e-290 5.680820393249938e-288 2.2324657740285686e+286 0.99831230690808 0.0016876930919199088
gamma 1000000000000000.0 1e-290 5e-324 0.0 0.0 1.0
gamma 1000000000000000.0 1e-290 1.0000000000000001e-275 1.26156626101008e+282 0.5000000045236429 0.4999999954763571
gamma 1000000000000000.0 1e-290 1.0000000948683307e-275 1.401473673482373e+280 0.9986501017159285 0.0013498982840714792
normal -1e+290 1e+290 -3.8000000000000003e+291 0.0 5.725571222524357e-300 1.0
normal 0.0 1e+290 -3.7000000000000003e+291 0.0 5.7255712225243934e-300 1.0
normal -1e+290 1e+290 -1e+290 3.989422804014326e-291 0.5 0.5
normal 0.0 1e+290 0.0 3.989422804014326e-291 0.5 0.5
normal -1e+290 1e+290 1.9999999999999998e+290 4.4318484119380113e-293 0.9986501019683699 0.001349898031630096
normal 0.0 1e+290 3e+290 4.431848411938009e-293 0.9986501019683699 0.0013498980316300952
exponential 1e+290 0 5e-324 1e+290 4.940656458412466e-34 1.0
exponential 1e+290 0 9.999999999999999e-291 3.6787944117144234e+289 0.6321205588285577 0.36787944117144233
exponential 1e+290 0 7.25e-288 1.369306343664394e-25 1.0 1.36930634e-315
exponential 1e+290 0 9.999999999999999e-288 5.075958897549776e-145 1.0 0.0
gamma 1e-300 1e+290 5e-324 2.0240225330731062e+23 1.0 1.4116125332247531e-297
gamma 1e-300 1e+290 1e-10 9.999999999999999e-291 1.0 6.901983122333122e-298
gamma 1e-300 1e+290 1e+290 0.0 1.0 2.193839343955203e-301
gamma 0.01 1e+290 1.0000000000000001e+288 9.50885718086505e-291 0.9603474235215091 0.039652576478490804
gamma 0.01 1e+290 1.31e+290 2.0770498282539148e-293 0.9986498920652186 0.001350107934781363
gamma 1.0 1e+290 5e-324 9.999999999999999e-291 0.0 1.0
gamma 1.0 1e+290 1e+290 3.678794411714423e-291 0.6321205588285577 0.36787944117144233
gamma 1.0 1e+290 5.0000000000000005e+290 6.737946999085465e-293 0.9932620530009145 0.006737946999085466
gamma 500.0 1e+290 5e-324 0.0 0.0 1.0
gamma 500.0 1e+290 5.0000000000000005e+292 1.7838267869511777e-292 0.5059471461707608 0.4940528538292393
gamma 500.0 1e+290 5.680820393249938e+292 2.2324657740285643e-294 0.9983123069080801 0.0016876930919199052
gamma 1000000000000000.0 1e+290 5e-324 0.0 0.0 1.0
gamma 1000000000000000.0 1e+290 1.0000000000000001e+305 1.2615662610100797e-298 0.5000000051189986 0.49999999488100144
gamma 1000000000000000.0 1e+290 1.0000000948683308e+305 1.4014736675659701e-300 0.998650101722165 0.0013498982778350425
beta 1e-300 1e-300 5e-324 1.0120112665365531e+23 0.5 0.5
beta 1e-300 1e-300 0.5 2e-300 0.5 0.5
beta 1e-300 1e-300 0.9999999999999999 4.503599627370497e-285 0.5 0.5
beta 1e-300 0.01 5e-324 2.0240225330731062e+23 1.0 8.444237417143484e-298
beta 1e-300 0.01 1e-298 0.010000000000000002 1.0 7.861540275051927e-298
beta 1e-300 0.01 0.9999999999999999 6.237978484451707e-285 1.0 6.925547340554624e-299
beta 1e-300 1.0 5e-324 2.0240225330731062e+23 1.0 7.444400719213813e-298
beta 1e-300 1.0 1e-300 1.0 1.0 6.9077552789821376e-298
beta 1e-300 1.0 0.9999999999999999 1.0000000000000002e-300 1.0 1.110223e-316
beta 1e-300 500.0 5e-324 2.0240225330731062e+23 1.0 7.376492484913908e-298
beta 1e-300 500.0 2.0000000000000002e-303 499.99999999999994 1.0 6.9019931256664535e-298
beta 1e-300 500.0 0.9999999999999999 0.0 1.0 0.0
beta 1e-300 1000000000000000.0 5e-324 2.0240225330731062e+23 1.0 7.0932407986156905e-298
beta 1e-300 1000000000000000.0 1e-315 1000000001518316.2 1.0 6.901983122348305e-298
beta 1e-300 1000000000000000.0 0.9999999999999999 0.0 1.0 0.0
beta 0.01 1e-300 5e-324 1.1834589262812039e+20 5.847063987397112e-302 1.0
beta 0.01 1e-300 0.9999999999999999 9.007199254740994e-285 1.3672047036264424e-298 1.0
beta 0.01 0.01 0.5 0.01972785223947419 0.5 0.5
beta 0.01 0.01 0.9999999999999999 31194949542233.285 0.6536664876619263 0.34633351233807375
beta 0.01 1.0 0.009900990099009901 0.9644465414852638 0.9548975658269938 0.04510243417300615
beta 0.01 1.0 0.9999999999999999 0.010000000000000002 1.0 1.1102230246251566e-18
beta 0.01 500.0 1.999960000799984e-05 475.45712081551534 0.9603379116057406 0.03966208839425943
beta 0.01 500.0 0.9999999999999999 0.0 1.0 0.0
beta 0.01 1000000000000000.0 1e-17 950885718086505.1 0.9603474235215091 0.039652576478490804
beta 0.01 1000000000000000.0 0.9999999999999999 0.0 1.0 0.0
beta 1.0 1e-300 5e-324 1e-300 0.0 1.0
beta 1.0 1e-300 0.9999999999999999 9.007199254740992e-285 3.6736800569677103e-299 1.0
beta 1.0 0.01 5e-324 0.01 0.0 1.0
beta 1.0 0.01 0.9900990099009901 0.964446541485263 0.04510243417300614 0.9548975658269938
beta 1.0 0.01 0.9999999999999999 62379784844517.06 0.30744526594453764 0.6925547340554623
beta 1.0 1.0 5e-324 1.0 5e-324 1.0
beta 1.0 1.0 0.5 1.0 0.5 0.5
beta 1.0 1.0 0.9999999999999999 1.0 0.9999999999999999 1.1102230246251565e-16
beta 1.0 500.0 5e-324 500.0 2.47e-321 1.0
beta 1.0 500.0 0.001996007984031936 184.49175419067018 0.6317529856473649 0.36824701435263507
beta 1.0 500.0 0.9999999999999999 0.0 1.0 0.0
beta 1.0 1000000000000000.0 5e-324 1000000000000000.0 4.940656458412465e-309 1.0
beta 1.0 1000000000000000.0 9.99999999999999e-16 367879441171442.8 0.6321205588285576 0.36787944117144245
beta 1.0 1000000000000000.0 0.9999999999999999 0.0 1.0 0.0
beta 500.0 1e-300 5e-324 0.0 0.0 1.0
beta 500.0 1e-300 0.9999999999999999 9.007199254740493e-285 2.9945977139686635e-299 1.0
beta 500.0 0.01 5e-324 0.0 0.0 1.0
beta 500.0 0.01 0.999980000399992 475.45712081597486 0.03966208839426862 0.9603379116057313
beta 500.0 0.01 0.9999999999999999 66757573249101.87 0.2588420511074262 0.7411579488925738
beta 500.0 1.0 5e-324 0.0 0.0 1.0
beta 500.0 1.0 0.998003992015968 184.4917541906653 0.3682470143526253 0.6317529856473747
beta 500.0 1.0 0.9999999999999999 499.9999999999723 0.9999999999999445 5.551115123125629e-14
beta 500.0 500.0 5e-324 0.0 0.0 1.0
beta 500.0 500.0 0.5 25.225018178360802 0.5 0.5
beta 500.0 500.0 0.9999999999999999 0.0 1.0 0.0
beta 500.0 1000000000000000.0 5e-324 0.0 0.0 1.0
beta 500.0 1000000000000000.0 4.9999999999975e-13 17838267869525.16 0.5059471461707555 0.4940528538292445
beta 500.0 1000000000000000.0 0.9999999999999999 0.0 1.0 0.0
beta 1000000000000000.0 1e-300 5e-324 0.0 0.0 1.0
beta 1000000000000000.0 1e-300 0.9999999999999999 8.060711856663658e-285 1.7288237948139264e-300 1.0
beta 1000000000000000.0 0.01 5e-324 0.0 0.0 1.0
beta 1000000000000000.0 0.01 0.9999999999999999 79304671134015.28 0.017210003822217892 0.9827899961777821
beta 1000000000000000.0 1.0 5e-324 0.0 0.0 1.0
beta 1000000000000000.0 1.0 0.999999999999999 368173596595886.7 0.3681735965958863 0.6318264034041137
beta 1000000000000000.0 1.0 0.9999999999999999 894918789813698.9 0.8949187898136988 0.10508121018630126
beta 1000000000000000.0 500.0 5e-324 0.0 0.0 1.0
beta 1000000000000000.0 500.0 0.9999999999995 17836646937983.61 0.4932599733894381 0.5067400266105619
beta 1000000000000000.0 500.0 0.9999999999999999 0.0 1.0 0.0
beta 1000000000000000.0 1000000000000000.0 5e-324 0.0 0.0 1.0
beta 1000000000000000.0 1000000000000000.0 0.5 35682482.32305542 0.5 0.5
beta 1000000000000000.0 1000000000000000.0 0.9999999999999999 0.0 1.0 0.0
poisson 5e-324 0 0 1.0 1.0 5e-324
poisson 5e-324 0 1 5e-324 1.0 0.0
poisson 5e-324 0 2 0.0 1.0 0.0
poisson 1e-300 0 0 1.0 1.0 1e-300
poisson 1e-300 0 1 1e-300 1.0 0.0
poisson 1e-300 0 2 0.0 1.0 0.0
poisson 0.01 0 0 0.9900498337491681 0.9900498337491681 0.009950166250831947
poisson 0.01 0 1 0.009900498337491681 0.9999503320866597 4.966791334026589e-05
poisson 0.01 0 2 4.95024916874584e-05 0.9999998345783472 1.654216528074877e-07
poisson 1.0 0 0 0.36787944117144233 0.36787944117144233 0.6321205588285577
poisson 1.0 0 1 0.36787944117144233 0.7357588823428847 0.26424111765711533
poisson 1.0 0 3 0.061313240195240384 0.9810118431238462 0.01898815687615381
poisson 500.0 0 0 7.124576406741286e-218 7.124576406741286e-218 1.0
poisson 500.0 0 1 3.562288203370643e-215 3.569412779777384e-215 1.0
poisson 500.0 0 502 0.017731735602014874 0.5474255198451893 0.4525744801548108
poisson 1000000000000000.0 0 0 0.0 0.0 1.0
poisson 1000000000000000.0 0 1 0.0 0.0 1.0
poisson 1000000000000000.0 0 1000000000000002 1.261566261010076e-08 0.5000000336417669 0.499999966358233
binomial 1 5e-324 0 1.0 1.0 5e-324
binomial 1 5e-324 1 5e-324 1.0 0.0
binomial 1 1e-15 0 0.999999999999999 0.999999999999999 1e-15
binomial 1 1e-15 1 1e-15 1.0 0.0
binomial 1 0.5 0 0.5 0.5 0.5
binomial 1 0.5 1 0.5 1.0 0.0
binomial 1 0.9999999999999999 0 1.1102230246251565e-16 1.1102230246251565e-16 0.9999999999999999
binomial 1 0.9999999999999999 1 0.9999999999999999 1.0 0.0
binomial 1000 5e-324 0 1.0 1.0 4.94e-321
binomial 1000 5e-324 1 4.94e-321 1.0 0.0
binomial 1000 5e-324 999 0.0 1.0 0.0
binomial 1000 5e-324 1000 0.0 1.0 0.0
binomial 1000 1e-15 0 0.999999999999 0.999999999999 9.999999999995006e-13
binomial 1000 1e-15 1 9.999999999990011e-13 1.0 4.994999999996677e-25
binomial 1000 1e-15 999 0.0 1.0 0.0
binomial 1000 1e-15 1000 0.0 1.0 0.0
binomial 1000 0.5 0 9.332636185032189e-302 9.332636185032189e-302 1.0
binomial 1000 0.5 1 9.332636185032189e-299 9.341968821217221e-299 1.0
binomial 1000 0.5 500 0.0252250181783608 0.5126125090891804 0.4873874909108196
binomial 1000 0.5 999 9.332636185032189e-299 1.0 9.332636185032189e-302
binomial 1000 0.5 1000 9.332636185032189e-302 1.0 0.0
binomial 1000 0.9999999999999999 0 0.0 0.0 1.0
binomial 1000 0.9999999999999999 1 0.0 0.0 1.0
binomial 1000 0.9999999999999999 1000 0.999999999999889 1.0 0.0
binomial 1000 0.9999999999999999 999 1.1102230246250334e-13 1.110223024625095e-13 0.999999999999889
binomial 1000000000000000 5e-324 0 1.0 1.0 4.940656458412465e-309
binomial 1000000000000000 5e-324 1 4.940656458412465e-309 1.0 0.0
binomial 1000000000000000 5e-324 999999999999999 0.0 1.0 0.0
binomial 1000000000000000 5e-324 1000000000000000 0.0 1.0 0.0
binomial 1000000000000000 1e-15 0 0.3678794411714421 0.3678794411714421 0.6321205588285579
binomial 1000000000000000 1e-15 1 0.3678794411714425 0.7357588823428847 0.2642411176571154
binomial 1000000000000000 1e-15 999999999999999 0.0 1.0 0.0
binomial 1000000000000000 1e-15 1000000000000000 0.0 1.0 0.0
binomial 1000000000000000 0.5 0 0.0 0.0 1.0
binomial 1000000000000000 0.5 1 0.0 0.0 1.0
binomial 1000000000000000 0.5 500000000000000 2.5231325220201594e-08 0.5000000126156626 0.4999999873843374
binomial 1000000000000000 0.5 999999999999999 0.0 1.0 0.0
binomial 1000000000000000 0.5 1000000000000000 0.0 1.0 0.0
binomial 1000000000000000 0.9999999999999999 0 0.0 0.0 1.0
binomial 1000000000000000 0.9999999999999999 1 0.0 0.0 1.0
binomial 1000000000000000 0.9999999999999999 1000000000000000 0.8949187898136988 1.0 0.0
binomial 1000000000000000 0.9999999999999999 999999999999999 0.09935594456208495 0.10508121018630126 0.8949187898136988
gamma 1e-280 1.0 1e-200 1e-80 1.0 4.599398029339076e-278
gamma 1e-280 1.0 0.5 1.213061319425267e-280 1.0 5.597735947761608e-281
gamma 1e-280 1.0 0.999 3.6861612073439733e-281 1.0 2.1975218202294453e-281
gamma 1e-280 1.0 1.11 2.968999649326027e-281 1.0 1.8299346543503942e-281
gamma 1e-280 1.0 20.0 1.0305768112192788e-290 1.0 9.835525290649881e-291
beta 1e-280 1e-250 0.45 4.04040404040404e-280 1.0 9.999999999999999e-31
beta 1e-250 1e-280 0.55 4.04040404040404e-280 9.999999999999999e-31 1.0
beta 1e-280 1e-250 0.6 4.1666666666666666e-280 1.0 9.999999999999999e-31
beta 1e-250 1e-280 0.4 4.1666666666666666e-280 9.999999999999999e-31 1.0
beta 1e-280 0.05 0.4390243902439025 3.9447053697884515e-280 1.0 2.0198849907972464e-279
beta 0.05 1e-280 0.5609756097560975 3.9447053697884515e-280 2.0198849907972464e-279 1.0
beta 1e-280 0.05 0.5853658536585367 3.942673406857945e-280 1.0 1.962979944629053e-279
beta 0.05 1e-280 0.41463414634146334 3.942673406857945e-280 1.962979944629053e-279 1.0
beta 1e-280 3.0 0.18 3.7355555555555557e-280 1.0 5.585984280919267e-281
beta 3.0 1e-280 0.8200000000000001 3.735555555555557e-280 5.585984280919269e-281 1.0
beta 1e-280 3.0 0.24 2.406666666666667e-280 1.0 3.7831635564014574e-281
beta 3.0 1e-280 0.76 2.406666666666667e-280 3.7831635564014574e-281 1.0
beta 1e-280 1000000000000.0 8.999999999982e-13 4.5174406638038364e-269 1.0 2.6018393932683308e-281
beta 1000000000000.0 1e-280 0.9999999999991 4.5179482138416995e-269 2.6020798079661754e-281 1.0
beta 1e-280 1000000000000.0 1.1999999999976e-12 2.509951765947266e-269 1.0 1.5840843685203484e-281
beta 1000000000000.0 1e-280 0.9999999999988 2.5097674012112834e-269 1.583983805173986e-281 1.0
gamma 1e-20 1.0 1e-200 1e+180 1.0 4.599398029339076e-18
gamma 1e-20 1.0 0.5 1.2130613194252668e-20 1.0 5.5977359477616074e-21
gamma 1e-20 1.0 0.999 3.686161207343973e-21 1.0 2.1975218202294455e-21
gamma 1e-20 1.0 1.11 2.968999649326027e-21 1.0 1.8299346543503944e-21
gamma 1e-20 1.0 20.0 1.0305768112192788e-30 1.0 9.83552529064988e-31
beta 1e-20 1e-250 0.45 4.0404040404040403e-250 1.0000000000000002e-230 1.0
beta 1e-250 1e-20 0.55 4.040404040404041e-250 1.0 1.0000000000000002e-230
beta 1e-20 1e-250 0.6 4.166666666666667e-250 1.0000000000000002e-230 1.0
beta 1e-250 1e-20 0.4 4.166666666666667e-250 1.0 1.0000000000000002e-230
beta 1e-20 0.05 0.4390243902439025 3.944705369788451e-20 1.0 2.0198849907972466e-19
beta 0.05 1e-20 0.5609756097560975 3.944705369788451e-20 2.0198849907972466e-19 1.0
beta 1e-20 0.05 0.5853658536585367 3.942673406857945e-20 1.0 1.962979944629053e-19
beta 0.05 1e-20 0.41463414634146334 3.942673406857945e-20 1.962979944629053e-19 1.0
beta 1e-20 3.0 0.18 3.7355555555555557e-20 1.0 5.5859842809192664e-21
beta 3.0 1e-20 0.8200000000000001 3.7355555555555575e-20 5.585984280919269e-21 1.0
beta 1e-20 3.0 0.24 2.4066666666666667e-20 1.0 3.7831635564014576e-21
beta 3.0 1e-20 0.76 2.4066666666666667e-20 3.7831635564014576e-21 1.0
beta 1e-20 1000000000000.0 8.999999999982e-13 4.517440663803836e-09 1.0 2.601839393268331e-21
beta 1000000000000.0 1e-20 0.9999999999991 4.5179482138417e-09 2.6020798079661753e-21 1.0
beta 1e-20 1000000000000.0 1.1999999999976e-12 2.509951765947266e-09 1.0 1.5840843685203482e-21
beta 1000000000000.0 1e-20 0.9999999999988 2.5097674012112837e-09 1.5839838051739858e-21 1.0
gamma 1e-05 1.0 1e-200 9.954111629222387e+194 0.9954111629222387 0.004588837077761307
gamma 1e-05 1.0 0.5 1.213059913005939e-05 0.9999944022347146 5.59776528542266e-06
gamma 1e-05 1.0 0.999 3.6861824473218606e-06 0.9999978024557111 2.1975442889188777e-06
gamma 1e-05 1.0 1.11 2.969019885130354e-06 0.9999981700451851 1.8299548149035921e-06
gamma 1e-05 1.0 20.0 1.0306136337652683e-15 0.999999999999999 9.835881210662359e-16
beta 1e-05 1e-250 0.45 4.04037177759563e-250 9.999979932257495e-246 1.0
beta 1e-250 1e-05 0.55 4.04037177759563e-250 1.0 9.999979932257495e-246
beta 1e-05 1e-250 0.6 4.1666453823200396e-250 1.0000040545445642e-245 1.0
beta 1e-250 1e-05 0.4 4.1666453823200396e-250 1.0 1.0000040545445642e-245
beta 1e-05 0.05 0.4390243902439025 3.9438872505377054e-05 0.9997980518247345 0.00020194817526551103
beta 0.05 1e-05 0.5609756097560975 3.9438872505377054e-05 0.00020194817526551103 0.9997980518247345
beta 1e-05 0.05 0.5853658536585367 3.9418670490583066e-05 0.9998037411577324 0.00019625884226759545
beta 0.05 1e-05 0.41463414634146334 3.9418670490583066e-05 0.00019625884226759545 0.9998037411577324
beta 1e-05 3.0 0.18 3.73554753141609e-05 0.9999944139981011 5.5860018989480716e-06
beta 3.0 1e-05 0.8200000000000001 3.735547531416091e-05 5.586001898948074e-06 0.9999944139981011
beta 1e-05 3.0 0.24 2.4066684205832646e-05 0.9999962168174809 3.783182519138763e-06
beta 3.0 1e-05 0.76 2.4066684205832646e-05 3.783182519138763e-06 0.9999962168174809
beta 1e-05 1000000000000.0 8.999999999982e-13 4517461.9792589685 0.9999973981360227 2.6018639772176334e-06
beta 1000000000000.0 1e-05 0.9999999999991 4517969.529020181 2.6021043930497985e-06 0.9999973978956069
beta 1e-05 1000000000000.0 1.1999999999976e-12 2509970.8298311387 0.9999984158972409 1.5841027590341335e-06
beta 1000000000000.0 1e-05 0.9999999999988 2509786.464532837 1.5840021949239437e-06 0.999998415997805
gamma 0.099 1.0 1e-200 1.6485805618144725e+179 1.6652328907216892e-20 1.0
gamma 0.099 1.0 0.5 0.11781238825916072 0.9420113367070156 0.057988663292984306
gamma 0.099 1.0 0.999 0.03833906193431499 0.9760967138488269 0.023903286151173153
gamma 0.099 1.0 1.11 0.03120378637692412 0.9799395563995835 0.020060443600416526
gamma 0.099 1.0 20.0 1.4420904827314363e-11 0.9999999999861745 1.3825450223132178e-11
beta 0.099 1e-250 0.45 3.733299529701975e-250 9.842554054149619e-250 1.0
beta 1e-250 0.099 0.55 3.733299529701975e-250 1.0 9.842554054149619e-250
beta 0.099 1e-250 0.6 3.961190529662704e-250 1.0411097795652252e-249 1.0
beta 1e-250 0.099 0.4 3.961190529662704e-250 1.0 1.0411097795652252e-249
beta 0.099 0.05 0.4390243902439025 0.1216835495867042 0.327077256883263 0.6729227431167369
beta 0.05 0.099 0.5609756097560975 0.1216835495867042 0.6729227431167369 0.327077256883263
beta 0.099 0.05 0.5853658536585367 0.1251344926402062 0.3448953783045644 0.6551046216954356
beta 0.05 0.099 0.41463414634146334 0.1251344926402062 0.6551046216954356 0.3448953783045644
beta 0.099 3.0 0.18 0.3599502732678311 0.9432354465964589 0.056764553403541196
beta 3.0 0.099 0.8200000000000001 0.35995027326783124 0.05676455340354122 0.9432354465964587
beta 0.099 3.0 0.24 0.2386009594600248 0.960850463819653 0.039149536180347035
beta 3.0 0.099 0.76 0.2386009594600248 0.039149536180347035 0.960850463819653
beta 0.099 1000000000000.0 8.999999999982e-13 46502107963.10739 0.9719134888286107 0.028086511171389304
beta 1000000000000.0 0.099 0.9999999999991 46507060384.08034 0.02808898597036152 0.9719110140296385
beta 0.099 1000000000000.0 1.1999999999976e-12 26583642866.961597 0.9825332567508913 0.01746674324910869
beta 1000000000000.0 0.099 0.9999999999988 26581778071.3019 0.01746567815114951 0.9825343218488505
gamma 0.1 1.0 1e-200 1.0511370061117752e+179 1.0511370061117752e-20 1.0
gamma 0.1 1.0 0.5 0.11897044367129961 0.9414024458901336 0.05859755410986648
gamma 0.1 1.0 0.999 0.038742728150171386 0.9758339503394324 0.02416604966056761
gamma 0.1 1.0 1.11 0.031535648786966436 0.979717454755403 0.020282545244597057
gamma 0.1 1.0 20.0 1.4616476473581595e-11 0.9999999999859864 1.401358980217001e-11
beta 0.1 1e-250 0.45 3.7303196511815226e-250 9.741041782009318e-250 1.0
beta 1e-250 0.1 0.55 3.7303196511815226e-250 1.0 9.741041782009317e-250
beta 0.1 1e-250 0.6 3.959167568773652e-250 1.0309218146819717e-249 1.0
beta 1e-250 0.1 0.4 3.959167568773652e-250 1.0 1.0309218146819717e-249
beta 0.1 0.05 0.4390243902439025 0.12200126805525384 0.3247949798401064 0.6752050201598936
beta 0.05 0.1 0.5609756097560975 0.12200126805525384 0.6752050201598936 0.3247949798401064
beta 0.1 0.05 0.5853658536585367 0.12549731973461017 0.3426623293583486 0.6573376706416514
beta 0.05 0.1 0.41463414634146334 0.12549731973461017 0.6573376706416514 0.3426623293583486
beta 0.1 3.0 0.18 0.3634665380295455 0.942649737688706 0.05735026231129401
beta 3.0 0.1 0.8200000000000001 0.3634665380295456 0.05735026231129403 0.942649737688706
beta 0.1 3.0 0.24 0.24100111466223448 0.9604393380118507 0.039560661988149295
beta 3.0 0.1 0.76 0.24100111466223448 0.039560661988149295 0.9604393380118507
beta 0.1 1000000000000.0 8.999999999982e-13 46986817861.74606 0.9716069046008864 0.028393095399113655
beta 1000000000000.0 0.1 0.9999999999991 46991819125.096634 0.028395595993822315 0.9716044040061776
beta 0.1 1000000000000.0 1.1999999999976e-12 26868463174.280952 0.9823388407346608 0.017661159265339198
beta 1000000000000.0 0.1 0.9999999999988 26866579296.023914 0.017660082755776 0.982339917244224
