{"week":22,"sill":[{"id":1,"name":"Juniper","origin":"A gift from a neighbor","parents":"nobody","since":0,"care":{"water":"generous","light":"full_sun"},"plant":{"genes":{"bud":2,"speed":9,"color":5,"blush":7,"point":7},"stem":{"leaves":[{"angle":0,"height":0,"bud":4000},{"angle":180,"height":0,"bud":4000},{"angle":0,"height":3720,"bud":3747},{"angle":180,"height":5409,"bud":3630},{"angle":0,"height":6997,"bud":3520},{"angle":180,"height":8492,"bud":3415},{"angle":0,"height":9901,"bud":3316},{"angle":180,"height":11231,"bud":3221},{"angle":0,"height":13675,"bud":3045},{"angle":180,"height":14800,"bud":2963},{"angle":0,"height":16879,"bud":2810},{"angle":180,"height":17840,"bud":2738},{"angle":0,"height":19621,"bud":2603},{"angle":180,"height":20448,"bud":2540},{"angle":54,"height":21986,"bud":2421},{"angle":261,"height":22703,"bud":2365},{"angle":146,"height":23387,"bud":2311},{"angle":0,"height":24041,"bud":2259},{"angle":232,"height":25264,"bud":2161},{"angle":89,"height":25836,"bud":2114},{"angle":330,"height":26384,"bud":2069},{"angle":178,"height":26910,"bud":2026},{"angle":53,"height":27898,"bud":1943},{"angle":269,"height":28362,"bud":1904},{"angle":151,"height":28808,"bud":1866},{"angle":352,"height":29236,"bud":1829},{"angle":227,"height":30044,"bud":1758},{"angle":84,"height":30425,"bud":1724},{"angle":314,"height":30791,"bud":1691},{"angle":162,"height":31143,"bud":1659},{"angle":26,"height":31482,"bud":1628},{"angle":246,"height":31809,"bud":1598},{"angle":102,"height":32124,"bud":1569},{"angle":322,"height":32428,"bud":1541},{"angle":182,"height":32721,"bud":1514},{"angle":38,"height":33004,"bud":1487},{"angle":258,"height":33277,"bud":1461},{"angle":117,"height":33541,"bud":1436},{"angle":335,"height":33796,"bud":1411},{"angle":195,"height":34042,"bud":1387},{"angle":55,"height":34280,"bud":1364},{"angle":274,"height":34510,"bud":1341},{"angle":133,"height":34948,"bud":1297},{"angle":354,"height":35156,"bud":1276},{"angle":215,"height":35357,"bud":1255},{"angle":70,"height":35552,"bud":1235},{"angle":291,"height":35741,"bud":1215},{"angle":161,"height":35924,"bud":1196},{"angle":14,"height":36273,"bud":1159},{"angle":239,"height":36439,"bud":1141},{"angle":104,"height":36600,"bud":1124},{"angle":317,"height":36757,"bud":1107},{"angle":184,"height":36909,"bud":1090},{"angle":52,"height":37056,"bud":1074},{"angle":268,"height":37338,"bud":1042},{"angle":135,"height":37473,"bud":1027},{"angle":357,"height":37604,"bud":1012},{"angle":216,"height":37731,"bud":997},{"angle":84,"height":37854,"bud":983},{"angle":308,"height":37974,"bud":969},{"angle":171,"height":38090,"bud":955},{"angle":36,"height":38203,"bud":942},{"angle":257,"height":38313,"bud":929},{"angle":123,"height":38420,"bud":916},{"angle":347,"height":38524,"bud":903},{"angle":209,"height":38625,"bud":891},{"angle":74,"height":38724,"bud":879},{"angle":296,"height":38820,"bud":867},{"angle":161,"height":38913,"bud":855},{"angle":25,"height":39004,"bud":844},{"angle":246,"height":39092,"bud":833},{"angle":111,"height":39178,"bud":822},{"angle":333,"height":39262,"bud":811},{"angle":197,"height":39424,"bud":790},{"angle":61,"height":39502,"bud":780},{"angle":282,"height":39578,"bud":770},{"angle":146,"height":39652,"bud":760},{"angle":8,"height":39724,"bud":750},{"angle":233,"height":39794,"bud":740},{"angle":97,"height":39862,"bud":731},{"angle":318,"height":39928,"bud":722},{"angle":178,"height":39993,"bud":713},{"angle":40,"height":40056,"bud":704},{"angle":265,"height":40177,"bud":686},{"angle":128,"height":40235,"bud":678},{"angle":349,"height":40292,"bud":670},{"angle":211,"height":40348,"bud":662},{"angle":73,"height":40402,"bud":654},{"angle":297,"height":40455,"bud":646},{"angle":159,"height":40507,"bud":638},{"angle":20,"height":40557,"bud":630},{"angle":241,"height":40606,"bud":623},{"angle":104,"height":40654,"bud":616},{"angle":326,"height":40701,"bud":609},{"angle":188,"height":40747,"bud":602},{"angle":49,"height":40793,"bud":600},{"angle":272,"height":40839,"bud":600},{"angle":134,"height":40885,"bud":600},{"angle":356,"height":40931,"bud":600},{"angle":218,"height":40977,"bud":600},{"angle":80,"height":41023,"bud":600},{"angle":302,"height":41069,"bud":600},{"angle":164,"height":41115,"bud":600},{"angle":26,"height":41161,"bud":600},{"angle":248,"height":41207,"bud":600},{"angle":110,"height":41253,"bud":600},{"angle":332,"height":41299,"bud":600},{"angle":194,"height":41345,"bud":600},{"angle":56,"height":41391,"bud":600},{"angle":278,"height":41437,"bud":600},{"angle":140,"height":41483,"bud":600},{"angle":2,"height":41529,"bud":600},{"angle":224,"height":41575,"bud":600},{"angle":86,"height":41621,"bud":600},{"angle":308,"height":41667,"bud":600},{"angle":170,"height":41713,"bud":600},{"angle":32,"height":41759,"bud":600},{"angle":254,"height":41805,"bud":600},{"angle":116,"height":41851,"bud":600},{"angle":338,"height":41897,"bud":600},{"angle":200,"height":41943,"bud":600},{"angle":62,"height":41989,"bud":600},{"angle":284,"height":42035,"bud":600},{"angle":146,"height":42081,"bud":600},{"angle":8,"height":42127,"bud":600},{"angle":230,"height":42173,"bud":600},{"angle":92,"height":42219,"bud":600},{"angle":314,"height":42265,"bud":600},{"angle":176,"height":42311,"bud":600},{"angle":38,"height":42366,"bud":593},{"angle":260,"height":42419,"bud":586},{"angle":122,"height":42471,"bud":579},{"angle":344,"height":42522,"bud":572},{"angle":206,"height":42571,"bud":565},{"angle":69,"height":42619,"bud":559},{"angle":290,"height":42666,"bud":553},{"angle":153,"height":42712,"bud":547},{"angle":14,"height":42757,"bud":541},{"angle":236,"height":42801,"bud":535},{"angle":98,"height":42844,"bud":529},{"angle":320,"height":42886,"bud":523},{"angle":182,"height":42927,"bud":517},{"angle":44,"height":42967,"bud":511},{"angle":266,"height":43006,"bud":505},{"angle":128,"height":43044,"bud":499},{"angle":350,"height":43082,"bud":496},{"angle":212,"height":43120,"bud":496},{"angle":74,"height":43158,"bud":496},{"angle":296,"height":43196,"bud":496},{"angle":158,"height":43234,"bud":496},{"angle":20,"height":43272,"bud":496},{"angle":242,"height":43310,"bud":496},{"angle":105,"height":43348,"bud":496},{"angle":327,"height":43386,"bud":496},{"angle":189,"height":43424,"bud":496},{"angle":51,"height":43462,"bud":496},{"angle":273,"height":43500,"bud":496},{"angle":135,"height":43538,"bud":496},{"angle":357,"height":43576,"bud":496},{"angle":219,"height":43614,"bud":496},{"angle":82,"height":43652,"bud":496},{"angle":304,"height":43690,"bud":496},{"angle":166,"height":43728,"bud":496},{"angle":28,"height":43766,"bud":496},{"angle":250,"height":43804,"bud":496},{"angle":112,"height":43842,"bud":496},{"angle":334,"height":43880,"bud":496},{"angle":196,"height":43918,"bud":496},{"angle":59,"height":43956,"bud":496},{"angle":281,"height":43994,"bud":496},{"angle":143,"height":44032,"bud":496},{"angle":5,"height":44070,"bud":496},{"angle":227,"height":44108,"bud":496},{"angle":89,"height":44146,"bud":496},{"angle":311,"height":44184,"bud":496},{"angle":173,"height":44222,"bud":496},{"angle":36,"height":44260,"bud":496},{"angle":258,"height":44298,"bud":496},{"angle":120,"height":44336,"bud":496},{"angle":342,"height":44374,"bud":496},{"angle":204,"height":44412,"bud":496},{"angle":66,"height":44450,"bud":496},{"angle":288,"height":44488,"bud":496},{"angle":150,"height":44526,"bud":496},{"angle":13,"height":44564,"bud":496},{"angle":235,"height":44602,"bud":496},{"angle":97,"height":44640,"bud":496},{"angle":319,"height":44678,"bud":496},{"angle":181,"height":44716,"bud":496},{"angle":43,"height":44754,"bud":496},{"angle":265,"height":44792,"bud":496},{"angle":127,"height":44830,"bud":496},{"angle":350,"height":44868,"bud":496},{"angle":212,"height":44906,"bud":496},{"angle":74,"height":44944,"bud":496},{"angle":296,"height":44982,"bud":496},{"angle":158,"height":45020,"bud":496},{"angle":20,"height":45058,"bud":496},{"angle":242,"height":45096,"bud":496},{"angle":104,"height":45134,"bud":496},{"angle":327,"height":45172,"bud":496},{"angle":189,"height":45210,"bud":496},{"angle":51,"height":45248,"bud":496},{"angle":273,"height":45286,"bud":496},{"angle":135,"height":45324,"bud":496},{"angle":357,"height":45362,"bud":496},{"angle":219,"height":45400,"bud":496},{"angle":81,"height":45438,"bud":496},{"angle":304,"height":45476,"bud":496},{"angle":166,"height":45514,"bud":496},{"angle":28,"height":45552,"bud":496},{"angle":250,"height":45590,"bud":496},{"angle":112,"height":45628,"bud":496},{"angle":334,"height":45666,"bud":496},{"angle":196,"height":45704,"bud":496},{"angle":58,"height":45742,"bud":496},{"angle":281,"height":45780,"bud":496},{"angle":143,"height":45818,"bud":496},{"angle":5,"height":45856,"bud":496},{"angle":227,"height":45894,"bud":496},{"angle":89,"height":45932,"bud":496},{"angle":311,"height":45970,"bud":496},{"angle":173,"height":46008,"bud":496},{"angle":35,"height":46046,"bud":496},{"angle":258,"height":46084,"bud":496},{"angle":120,"height":46122,"bud":496},{"angle":342,"height":46160,"bud":496},{"angle":204,"height":46198,"bud":496},{"angle":66,"height":46236,"bud":496},{"angle":288,"height":46274,"bud":496},{"angle":150,"height":46312,"bud":496},{"angle":12,"height":46350,"bud":496},{"angle":235,"height":46388,"bud":496},{"angle":97,"height":46426,"bud":496},{"angle":319,"height":46464,"bud":496},{"angle":181,"height":46502,"bud":496},{"angle":43,"height":46540,"bud":496},{"angle":265,"height":46578,"bud":496},{"angle":127,"height":46616,"bud":496},{"angle":349,"height":46654,"bud":496},{"angle":212,"height":46692,"bud":496},{"angle":74,"height":46730,"bud":496},{"angle":296,"height":46768,"bud":496},{"angle":158,"height":46806,"bud":496},{"angle":20,"height":46844,"bud":496},{"angle":242,"height":46882,"bud":496},{"angle":104,"height":46920,"bud":496},{"angle":326,"height":46958,"bud":496},{"angle":189,"height":46996,"bud":496},{"angle":51,"height":47034,"bud":496},{"angle":273,"height":47072,"bud":496},{"angle":135,"height":47110,"bud":496},{"angle":357,"height":47148,"bud":496},{"angle":219,"height":47186,"bud":496},{"angle":81,"height":47224,"bud":496},{"angle":303,"height":47262,"bud":496},{"angle":166,"height":47300,"bud":496},{"angle":28,"height":47338,"bud":496},{"angle":250,"height":47376,"bud":496},{"angle":112,"height":47414,"bud":496},{"angle":334,"height":47452,"bud":496},{"angle":196,"height":47490,"bud":496},{"angle":58,"height":47528,"bud":496},{"angle":280,"height":47566,"bud":496},{"angle":143,"height":47604,"bud":496},{"angle":5,"height":47642,"bud":496},{"angle":227,"height":47680,"bud":496},{"angle":89,"height":47718,"bud":496},{"angle":311,"height":47756,"bud":496},{"angle":173,"height":47794,"bud":496},{"angle":35,"height":47832,"bud":496},{"angle":257,"height":47870,"bud":496},{"angle":120,"height":47908,"bud":496},{"angle":342,"height":47946,"bud":496},{"angle":204,"height":47984,"bud":496},{"angle":66,"height":48022,"bud":496},{"angle":288,"height":48060,"bud":496},{"angle":150,"height":48098,"bud":496},{"angle":12,"height":48136,"bud":496},{"angle":234,"height":48174,"bud":496},{"angle":97,"height":48212,"bud":496},{"angle":319,"height":48250,"bud":496},{"angle":181,"height":48288,"bud":496},{"angle":43,"height":48326,"bud":496},{"angle":265,"height":48364,"bud":496},{"angle":127,"height":48402,"bud":496},{"angle":349,"height":48440,"bud":496},{"angle":211,"height":48478,"bud":496},{"angle":74,"height":48516,"bud":496},{"angle":296,"height":48554,"bud":496},{"angle":158,"height":48592,"bud":496},{"angle":20,"height":48630,"bud":496},{"angle":242,"height":48668,"bud":496},{"angle":104,"height":48706,"bud":496},{"angle":326,"height":48744,"bud":496},{"angle":188,"height":48782,"bud":496},{"angle":51,"height":48820,"bud":496}],"tip":{"height":48820,"bud":496}},"weeks":[{"care":{"water":"steady","light":"bright"},"leaf_count":2,"tip":{"height":0,"bud":4000},"pattern":"too_young"},{"care":{"water":"steady","light":"bright"},"leaf_count":12,"tip":{"height":18753,"bud":2669},"pattern":{"spirals":[1,1]}},{"care":{"water":"steady","light":"bright"},"leaf_count":23,"tip":{"height":27898,"bud":1943},"pattern":"irregular"},{"care":{"water":"steady","light":"bright"},"leaf_count":36,"tip":{"height":33004,"bud":1487},"pattern":"irregular"},{"care":{"water":"steady","light":"bright"},"leaf_count":48,"tip":{"height":36101,"bud":1177},"pattern":{"spirals":[3,5]}},{"care":{"water":"steady","light":"bright"},"leaf_count":61,"tip":{"height":38090,"bud":955},"pattern":{"spirals":[3,5]}},{"care":{"water":"steady","light":"bright"},"leaf_count":74,"tip":{"height":39424,"bud":790},"pattern":"irregular"},{"care":{"water":"steady","light":"bright"},"leaf_count":87,"tip":{"height":40348,"bud":662},"pattern":{"spirals":[5,8]}},{"care":{"water":"steady","light":"bright"},"leaf_count":101,"tip":{"height":41023,"bud":600},"pattern":{"spirals":[5,8]}},{"care":{"water":"steady","light":"bright"},"leaf_count":115,"tip":{"height":41667,"bud":600},"pattern":{"spirals":[5,8]}},{"care":{"water":"steady","light":"bright"},"leaf_count":129,"tip":{"height":42311,"bud":600},"pattern":{"spirals":[5,8]}},{"care":{"water":"generous","light":"full_sun"},"leaf_count":143,"tip":{"height":42967,"bud":511},"pattern":{"spirals":[5,8]}},{"care":{"water":"generous","light":"full_sun"},"leaf_count":157,"tip":{"height":43500,"bud":496},"pattern":{"spirals":[8,13]},"cause":{"week":11,"otherwise":{"spirals":[5,8]}}},{"care":{"water":"generous","light":"full_sun"},"leaf_count":171,"tip":{"height":44032,"bud":496},"pattern":{"spirals":[8,13]}},{"care":{"water":"generous","light":"full_sun"},"leaf_count":185,"tip":{"height":44564,"bud":496},"pattern":{"spirals":[8,13]}},{"care":{"water":"generous","light":"full_sun"},"leaf_count":199,"tip":{"height":45096,"bud":496},"pattern":{"spirals":[8,13]}},{"care":{"water":"generous","light":"full_sun"},"leaf_count":213,"tip":{"height":45628,"bud":496},"pattern":{"spirals":[8,13]}},{"care":{"water":"generous","light":"full_sun"},"leaf_count":227,"tip":{"height":46160,"bud":496},"pattern":{"spirals":[8,13]}},{"care":{"water":"generous","light":"full_sun"},"leaf_count":241,"tip":{"height":46692,"bud":496},"pattern":{"spirals":[8,13]}},{"care":{"water":"generous","light":"full_sun"},"leaf_count":255,"tip":{"height":47224,"bud":496},"pattern":{"spirals":[8,13]}},{"care":{"water":"generous","light":"full_sun"},"leaf_count":269,"tip":{"height":47756,"bud":496},"pattern":{"spirals":[8,13]}},{"care":{"water":"generous","light":"full_sun"},"leaf_count":283,"tip":{"height":48288,"bud":496},"pattern":{"spirals":[8,13]}},{"care":{"water":"generous","light":"full_sun"},"leaf_count":297,"tip":{"height":48820,"bud":496},"pattern":{"spirals":[8,13]}}]},"rooted":[209],"pinched":[{"leaf":209,"week":22}]},{"id":2,"name":"Clover","origin":"A gift from a neighbor","parents":"nobody","since":0,"care":{"water":"steady","light":"bright"},"plant":{"genes":{"bud":5,"speed":7,"color":8,"blush":4,"point":4},"stem":{"leaves":[{"angle":0,"height":0,"bud":4000},{"angle":180,"height":0,"bud":4000},{"angle":0,"height":4218,"bud":3630},{"angle":180,"height":5457,"bud":3520},{"angle":0,"height":7722,"bud":3316},{"angle":180,"height":8759,"bud":3221},{"angle":0,"height":10666,"bud":3045},{"angle":180,"height":11543,"bud":2963},{"angle":46,"height":13164,"bud":2810},{"angle":253,"height":13913,"bud":2738},{"angle":128,"height":15302,"bud":2603},{"angle":341,"height":15947,"bud":2540},{"angle":219,"height":17147,"bud":2421},{"angle":72,"height":17706,"bud":2365},{"angle":313,"height":18750,"bud":2259},{"angle":164,"height":19237,"bud":2209},{"angle":48,"height":20149,"bud":2114},{"angle":253,"height":20577,"bud":2069},{"angle":140,"height":21380,"bud":1984},{"angle":343,"height":21757,"bud":1943},{"angle":229,"height":22467,"bud":1866},{"angle":70,"height":22801,"bud":1829},{"angle":315,"height":23431,"bud":1758},{"angle":157,"height":23728,"bud":1724},{"angle":33,"height":24288,"bud":1659},{"angle":241,"height":24553,"bud":1628},{"angle":110,"height":25054,"bud":1569},{"angle":322,"height":25291,"bud":1541},{"angle":184,"height":25520,"bud":1514},{"angle":40,"height":25954,"bud":1461},{"angle":258,"height":26160,"bud":1436},{"angle":122,"height":26551,"bud":1387},{"angle":334,"height":26737,"bud":1364},{"angle":196,"height":26916,"bud":1341},{"angle":56,"height":27257,"bud":1297},{"angle":272,"height":27419,"bud":1276},{"angle":140,"height":27728,"bud":1235},{"angle":356,"height":27876,"bud":1220},{"angle":215,"height":28024,"bud":1220},{"angle":82,"height":28320,"bud":1220},{"angle":299,"height":28468,"bud":1220},{"angle":165,"height":28764,"bud":1220},{"angle":24,"height":28912,"bud":1220},{"angle":243,"height":29060,"bud":1220},{"angle":108,"height":29356,"bud":1220},{"angle":327,"height":29504,"bud":1220},{"angle":192,"height":29800,"bud":1220},{"angle":51,"height":29948,"bud":1220},{"angle":271,"height":30096,"bud":1220},{"angle":135,"height":30392,"bud":1220},{"angle":354,"height":30540,"bud":1220},{"angle":220,"height":30836,"bud":1220},{"angle":78,"height":30984,"bud":1220},{"angle":299,"height":31132,"bud":1220},{"angle":163,"height":31428,"bud":1220},{"angle":21,"height":31576,"bud":1220},{"angle":248,"height":31872,"bud":1220},{"angle":106,"height":32020,"bud":1220},{"angle":326,"height":32168,"bud":1220},{"angle":191,"height":32464,"bud":1220},{"angle":49,"height":32612,"bud":1220},{"angle":275,"height":32908,"bud":1220},{"angle":134,"height":33056,"bud":1220},{"angle":354,"height":33204,"bud":1220},{"angle":218,"height":33500,"bud":1220},{"angle":77,"height":33648,"bud":1220},{"angle":303,"height":33944,"bud":1220},{"angle":161,"height":34092,"bud":1220},{"angle":22,"height":34240,"bud":1220},{"angle":246,"height":34536,"bud":1220},{"angle":104,"height":34684,"bud":1220},{"angle":331,"height":34980,"bud":1220},{"angle":189,"height":35128,"bud":1220},{"angle":49,"height":35276,"bud":1220},{"angle":274,"height":35572,"bud":1220},{"angle":132,"height":35720,"bud":1220},{"angle":358,"height":36016,"bud":1220},{"angle":217,"height":36164,"bud":1220},{"angle":77,"height":36312,"bud":1220},{"angle":301,"height":36608,"bud":1220},{"angle":160,"height":36756,"bud":1220},{"angle":26,"height":37052,"bud":1220},{"angle":244,"height":37200,"bud":1220},{"angle":105,"height":37348,"bud":1220},{"angle":329,"height":37644,"bud":1220},{"angle":187,"height":37792,"bud":1220},{"angle":54,"height":38088,"bud":1220},{"angle":272,"height":38236,"bud":1220},{"angle":132,"height":38384,"bud":1220},{"angle":357,"height":38680,"bud":1220},{"angle":215,"height":38828,"bud":1220},{"angle":81,"height":39124,"bud":1220},{"angle":300,"height":39272,"bud":1220},{"angle":160,"height":39420,"bud":1220},{"angle":24,"height":39716,"bud":1220},{"angle":243,"height":39864,"bud":1220},{"angle":109,"height":40160,"bud":1220},{"angle":327,"height":40308,"bud":1220},{"angle":188,"height":40456,"bud":1220},{"angle":52,"height":40752,"bud":1220},{"angle":270,"height":40900,"bud":1220},{"angle":137,"height":41196,"bud":1220},{"angle":355,"height":41344,"bud":1220},{"angle":215,"height":41492,"bud":1220},{"angle":80,"height":41788,"bud":1220},{"angle":298,"height":41936,"bud":1220},{"angle":164,"height":42232,"bud":1220},{"angle":23,"height":42380,"bud":1220},{"angle":243,"height":42528,"bud":1220},{"angle":107,"height":42824,"bud":1220},{"angle":326,"height":42972,"bud":1220},{"angle":192,"height":43268,"bud":1220},{"angle":50,"height":43416,"bud":1220},{"angle":271,"height":43564,"bud":1220},{"angle":135,"height":43860,"bud":1220},{"angle":353,"height":44008,"bud":1220},{"angle":220,"height":44304,"bud":1220},{"angle":78,"height":44452,"bud":1220},{"angle":298,"height":44600,"bud":1220},{"angle":163,"height":44896,"bud":1220},{"angle":21,"height":45044,"bud":1220},{"angle":247,"height":45340,"bud":1220},{"angle":106,"height":45488,"bud":1220},{"angle":326,"height":45636,"bud":1220},{"angle":190,"height":45932,"bud":1220},{"angle":49,"height":46080,"bud":1220},{"angle":275,"height":46376,"bud":1220},{"angle":133,"height":46524,"bud":1220},{"angle":354,"height":46672,"bud":1220},{"angle":218,"height":46968,"bud":1220},{"angle":76,"height":47116,"bud":1220},{"angle":303,"height":47412,"bud":1220},{"angle":161,"height":47560,"bud":1220},{"angle":21,"height":47708,"bud":1220},{"angle":246,"height":48004,"bud":1220},{"angle":104,"height":48152,"bud":1220},{"angle":330,"height":48448,"bud":1220},{"angle":189,"height":48596,"bud":1220},{"angle":49,"height":48744,"bud":1220},{"angle":273,"height":49040,"bud":1220},{"angle":132,"height":49188,"bud":1220},{"angle":358,"height":49484,"bud":1220},{"angle":216,"height":49632,"bud":1220},{"angle":77,"height":49780,"bud":1220},{"angle":301,"height":50076,"bud":1220},{"angle":159,"height":50224,"bud":1220},{"angle":26,"height":50520,"bud":1220},{"angle":244,"height":50668,"bud":1220},{"angle":104,"height":50816,"bud":1220},{"angle":329,"height":51112,"bud":1220},{"angle":187,"height":51260,"bud":1220},{"angle":53,"height":51556,"bud":1220},{"angle":272,"height":51704,"bud":1220},{"angle":132,"height":51852,"bud":1220},{"angle":356,"height":52148,"bud":1220},{"angle":215,"height":52296,"bud":1220},{"angle":81,"height":52592,"bud":1220},{"angle":299,"height":52740,"bud":1220},{"angle":160,"height":52888,"bud":1220},{"angle":24,"height":53184,"bud":1220},{"angle":242,"height":53332,"bud":1220},{"angle":109,"height":53628,"bud":1220},{"angle":327,"height":53776,"bud":1220},{"angle":187,"height":53924,"bud":1220},{"angle":52,"height":54220,"bud":1220},{"angle":270,"height":54368,"bud":1220},{"angle":136,"height":54664,"bud":1220},{"angle":355,"height":54812,"bud":1220},{"angle":215,"height":54960,"bud":1220},{"angle":79,"height":55256,"bud":1220},{"angle":298,"height":55404,"bud":1220},{"angle":164,"height":55700,"bud":1220},{"angle":22,"height":55848,"bud":1220},{"angle":243,"height":55996,"bud":1220},{"angle":107,"height":56292,"bud":1220},{"angle":325,"height":56440,"bud":1220},{"angle":192,"height":56736,"bud":1220},{"angle":50,"height":56884,"bud":1220},{"angle":270,"height":57032,"bud":1220},{"angle":135,"height":57328,"bud":1220},{"angle":353,"height":57476,"bud":1220},{"angle":219,"height":57772,"bud":1220},{"angle":78,"height":57920,"bud":1220},{"angle":298,"height":58068,"bud":1220},{"angle":162,"height":58364,"bud":1220},{"angle":21,"height":58512,"bud":1220},{"angle":247,"height":58808,"bud":1220},{"angle":105,"height":58956,"bud":1220},{"angle":326,"height":59104,"bud":1220},{"angle":190,"height":59400,"bud":1220},{"angle":48,"height":59548,"bud":1220},{"angle":275,"height":59844,"bud":1220},{"angle":133,"height":59992,"bud":1220},{"angle":353,"height":60140,"bud":1220},{"angle":218,"height":60436,"bud":1220},{"angle":76,"height":60584,"bud":1220},{"angle":302,"height":60880,"bud":1220},{"angle":161,"height":61028,"bud":1220},{"angle":21,"height":61176,"bud":1220},{"angle":245,"height":61472,"bud":1220},{"angle":104,"height":61620,"bud":1220},{"angle":330,"height":61916,"bud":1220},{"angle":188,"height":62064,"bud":1220},{"angle":49,"height":62212,"bud":1220},{"angle":273,"height":62508,"bud":1220},{"angle":131,"height":62656,"bud":1220},{"angle":358,"height":62952,"bud":1220},{"angle":216,"height":63100,"bud":1220},{"angle":76,"height":63248,"bud":1220},{"angle":301,"height":63544,"bud":1220},{"angle":159,"height":63692,"bud":1220},{"angle":25,"height":63988,"bud":1220},{"angle":244,"height":64136,"bud":1220},{"angle":104,"height":64284,"bud":1220},{"angle":328,"height":64580,"bud":1220},{"angle":187,"height":64728,"bud":1220},{"angle":53,"height":65024,"bud":1220},{"angle":271,"height":65172,"bud":1220},{"angle":132,"height":65320,"bud":1220}],"tip":{"height":65468,"bud":1220}},"weeks":[{"care":{"water":"steady","light":"bright"},"leaf_count":2,"tip":{"height":0,"bud":4000},"pattern":"too_young"},{"care":{"water":"steady","light":"bright"},"leaf_count":10,"tip":{"height":14625,"bud":2669},"pattern":"too_young"},{"care":{"water":"steady","light":"bright"},"leaf_count":20,"tip":{"height":21757,"bud":1943},"pattern":"irregular"},{"care":{"water":"steady","light":"bright"},"leaf_count":29,"tip":{"height":25741,"bud":1487},"pattern":"irregular"},{"care":{"water":"steady","light":"bright"},"leaf_count":39,"tip":{"height":28172,"bud":1220},"pattern":{"spirals":[3,5]}},{"care":{"water":"steady","light":"bright"},"leaf_count":49,"tip":{"height":30244,"bud":1220},"pattern":{"spirals":[3,5]}},{"care":{"water":"steady","light":"bright"},"leaf_count":59,"tip":{"height":32316,"bud":1220},"pattern":{"spirals":[3,5]}},{"care":{"water":"steady","light":"bright"},"leaf_count":69,"tip":{"height":34388,"bud":1220},"pattern":{"spirals":[3,5]}},{"care":{"water":"steady","light":"bright"},"leaf_count":79,"tip":{"height":36460,"bud":1220},"pattern":{"spirals":[3,5]}},{"care":{"water":"steady","light":"bright"},"leaf_count":89,"tip":{"height":38532,"bud":1220},"pattern":{"spirals":[3,5]}},{"care":{"water":"steady","light":"bright"},"leaf_count":99,"tip":{"height":40604,"bud":1220},"pattern":{"spirals":[3,5]}},{"care":{"water":"steady","light":"bright"},"leaf_count":109,"tip":{"height":42676,"bud":1220},"pattern":{"spirals":[3,5]}},{"care":{"water":"steady","light":"bright"},"leaf_count":119,"tip":{"height":44748,"bud":1220},"pattern":{"spirals":[3,5]}},{"care":{"water":"steady","light":"bright"},"leaf_count":129,"tip":{"height":46820,"bud":1220},"pattern":{"spirals":[3,5]}},{"care":{"water":"steady","light":"bright"},"leaf_count":139,"tip":{"height":48892,"bud":1220},"pattern":{"spirals":[3,5]}},{"care":{"water":"steady","light":"bright"},"leaf_count":149,"tip":{"height":50964,"bud":1220},"pattern":{"spirals":[3,5]}},{"care":{"water":"steady","light":"bright"},"leaf_count":159,"tip":{"height":53036,"bud":1220},"pattern":{"spirals":[3,5]}},{"care":{"water":"steady","light":"bright"},"leaf_count":169,"tip":{"height":55108,"bud":1220},"pattern":{"spirals":[3,5]}},{"care":{"water":"steady","light":"bright"},"leaf_count":179,"tip":{"height":57180,"bud":1220},"pattern":{"spirals":[3,5]}},{"care":{"water":"steady","light":"bright"},"leaf_count":189,"tip":{"height":59252,"bud":1220},"pattern":{"spirals":[3,5]}},{"care":{"water":"steady","light":"bright"},"leaf_count":199,"tip":{"height":61324,"bud":1220},"pattern":{"spirals":[3,5]}},{"care":{"water":"steady","light":"bright"},"leaf_count":209,"tip":{"height":63396,"bud":1220},"pattern":{"spirals":[3,5]}},{"care":{"water":"steady","light":"bright"},"leaf_count":219,"tip":{"height":65468,"bud":1220},"pattern":{"spirals":[3,5]}}]},"rooted":[],"pinched":[]},{"id":3,"name":"Button","origin":"A gift from a neighbor","parents":"nobody","since":0,"care":{"water":"steady","light":"bright"},"plant":{"genes":{"bud":7,"speed":2,"color":2,"blush":9,"point":2},"stem":{"leaves":[{"angle":0,"height":0,"bud":4000},{"angle":180,"height":0,"bud":4000},{"angle":90,"height":3141,"bud":3415},{"angle":270,"height":3662,"bud":3316},{"angle":32,"height":5868,"bud":2885},{"angle":201,"height":6242,"bud":2810},{"angle":308,"height":7852,"bud":2479},{"angle":109,"height":8130,"bud":2421},{"angle":213,"height":9121,"bud":2209},{"angle":22,"height":9553,"bud":2114},{"angle":126,"height":10328,"bud":2000},{"angle":288,"height":10517,"bud":2000},{"angle":34,"height":11462,"bud":2000},{"angle":203,"height":11651,"bud":2000},{"angle":305,"height":12407,"bud":2000},{"angle":115,"height":12596,"bud":2000},{"angle":216,"height":13541,"bud":2000},{"angle":26,"height":13730,"bud":2000},{"angle":125,"height":14675,"bud":2000},{"angle":297,"height":14864,"bud":2000},{"angle":36,"height":15809,"bud":2000},{"angle":207,"height":15998,"bud":2000},{"angle":306,"height":16943,"bud":2000},{"angle":118,"height":17132,"bud":2000},{"angle":217,"height":18077,"bud":2000},{"angle":27,"height":18266,"bud":2000},{"angle":126,"height":19211,"bud":2000},{"angle":298,"height":19400,"bud":2000},{"angle":37,"height":20345,"bud":2000},{"angle":208,"height":20534,"bud":2000},{"angle":307,"height":21479,"bud":2000},{"angle":119,"height":21668,"bud":2000},{"angle":218,"height":22613,"bud":2000},{"angle":28,"height":22802,"bud":2000},{"angle":127,"height":23747,"bud":2000},{"angle":299,"height":23936,"bud":2000},{"angle":38,"height":24881,"bud":2000},{"angle":209,"height":25070,"bud":2000},{"angle":308,"height":26015,"bud":2000},{"angle":120,"height":26204,"bud":2000},{"angle":219,"height":27149,"bud":2000},{"angle":29,"height":27338,"bud":2000},{"angle":128,"height":28283,"bud":2000},{"angle":300,"height":28472,"bud":2000},{"angle":39,"height":29417,"bud":2000},{"angle":210,"height":29606,"bud":2000},{"angle":309,"height":30551,"bud":2000},{"angle":121,"height":30740,"bud":2000},{"angle":220,"height":31685,"bud":2000},{"angle":30,"height":31874,"bud":2000},{"angle":129,"height":32819,"bud":2000},{"angle":301,"height":33008,"bud":2000},{"angle":40,"height":33953,"bud":2000},{"angle":211,"height":34142,"bud":2000},{"angle":310,"height":35087,"bud":2000},{"angle":122,"height":35276,"bud":2000},{"angle":221,"height":36221,"bud":2000},{"angle":31,"height":36410,"bud":2000},{"angle":130,"height":37355,"bud":2000},{"angle":302,"height":37544,"bud":2000},{"angle":41,"height":38489,"bud":2000},{"angle":212,"height":38678,"bud":2000},{"angle":311,"height":39623,"bud":2000},{"angle":123,"height":39812,"bud":2000},{"angle":222,"height":40757,"bud":2000},{"angle":32,"height":40946,"bud":2000},{"angle":131,"height":41891,"bud":2000},{"angle":303,"height":42080,"bud":2000},{"angle":42,"height":43025,"bud":2000},{"angle":213,"height":43214,"bud":2000},{"angle":312,"height":44159,"bud":2000},{"angle":124,"height":44348,"bud":2000},{"angle":223,"height":45293,"bud":2000},{"angle":33,"height":45482,"bud":2000},{"angle":132,"height":46427,"bud":2000},{"angle":304,"height":46616,"bud":2000},{"angle":43,"height":47561,"bud":2000},{"angle":214,"height":47750,"bud":2000},{"angle":313,"height":48695,"bud":2000},{"angle":125,"height":48884,"bud":2000},{"angle":224,"height":49829,"bud":2000},{"angle":34,"height":50018,"bud":2000},{"angle":133,"height":50963,"bud":2000},{"angle":305,"height":51152,"bud":2000},{"angle":44,"height":52097,"bud":2000},{"angle":215,"height":52286,"bud":2000},{"angle":314,"height":53231,"bud":2000},{"angle":126,"height":53420,"bud":2000},{"angle":225,"height":54365,"bud":2000},{"angle":35,"height":54554,"bud":2000},{"angle":134,"height":55499,"bud":2000},{"angle":306,"height":55688,"bud":2000},{"angle":45,"height":56633,"bud":2000},{"angle":216,"height":56822,"bud":2000},{"angle":315,"height":57767,"bud":2000},{"angle":127,"height":57956,"bud":2000},{"angle":226,"height":58901,"bud":2000},{"angle":36,"height":59090,"bud":2000},{"angle":135,"height":60035,"bud":2000},{"angle":307,"height":60224,"bud":2000},{"angle":46,"height":61169,"bud":2000},{"angle":217,"height":61358,"bud":2000},{"angle":316,"height":62303,"bud":2000},{"angle":128,"height":62492,"bud":2000}],"tip":{"height":63248,"bud":2000}},"weeks":[{"care":{"water":"steady","light":"bright"},"leaf_count":2,"tip":{"height":0,"bud":4000},"pattern":"too_young"},{"care":{"water":"steady","light":"bright"},"leaf_count":6,"tip":{"height":6934,"bud":2669},"pattern":"too_young"},{"care":{"water":"steady","light":"bright"},"leaf_count":11,"tip":{"height":10328,"bud":2000},"pattern":"too_young"},{"care":{"water":"steady","light":"bright"},"leaf_count":16,"tip":{"height":12974,"bud":2000},"pattern":"irregular"},{"care":{"water":"steady","light":"bright"},"leaf_count":20,"tip":{"height":15620,"bud":2000},"pattern":"irregular"},{"care":{"water":"steady","light":"bright"},"leaf_count":26,"tip":{"height":18266,"bud":2000},"pattern":{"spirals":[2,2]}},{"care":{"water":"steady","light":"bright"},"leaf_count":30,"tip":{"height":20912,"bud":2000},"pattern":{"spirals":[2,2]}},{"care":{"water":"steady","light":"bright"},"leaf_count":34,"tip":{"height":23558,"bud":2000},"pattern":{"spirals":[2,2]}},{"care":{"water":"steady","light":"bright"},"leaf_count":40,"tip":{"height":26204,"bud":2000},"pattern":{"spirals":[2,2]}},{"care":{"water":"steady","light":"bright"},"leaf_count":44,"tip":{"height":28850,"bud":2000},"pattern":{"spirals":[2,2]}},{"care":{"water":"steady","light":"bright"},"leaf_count":48,"tip":{"height":31496,"bud":2000},"pattern":{"spirals":[2,2]}},{"care":{"water":"steady","light":"bright"},"leaf_count":54,"tip":{"height":34142,"bud":2000},"pattern":{"spirals":[2,2]}},{"care":{"water":"steady","light":"bright"},"leaf_count":58,"tip":{"height":36788,"bud":2000},"pattern":{"spirals":[2,2]}},{"care":{"water":"steady","light":"bright"},"leaf_count":62,"tip":{"height":39434,"bud":2000},"pattern":{"spirals":[2,2]}},{"care":{"water":"steady","light":"bright"},"leaf_count":68,"tip":{"height":42080,"bud":2000},"pattern":{"spirals":[2,2]}},{"care":{"water":"steady","light":"bright"},"leaf_count":72,"tip":{"height":44726,"bud":2000},"pattern":{"spirals":[2,2]}},{"care":{"water":"steady","light":"bright"},"leaf_count":76,"tip":{"height":47372,"bud":2000},"pattern":{"spirals":[2,2]}},{"care":{"water":"steady","light":"bright"},"leaf_count":82,"tip":{"height":50018,"bud":2000},"pattern":{"spirals":[2,2]}},{"care":{"water":"steady","light":"bright"},"leaf_count":86,"tip":{"height":52664,"bud":2000},"pattern":{"spirals":[2,2]}},{"care":{"water":"steady","light":"bright"},"leaf_count":90,"tip":{"height":55310,"bud":2000},"pattern":{"spirals":[2,2]}},{"care":{"water":"steady","light":"bright"},"leaf_count":96,"tip":{"height":57956,"bud":2000},"pattern":{"spirals":[2,2]}},{"care":{"water":"steady","light":"bright"},"leaf_count":100,"tip":{"height":60602,"bud":2000},"pattern":{"spirals":[2,2]}},{"care":{"water":"steady","light":"bright"},"leaf_count":104,"tip":{"height":63248,"bud":2000},"pattern":{"spirals":[2,2]}}]},"rooted":[],"pinched":[]},{"id":4,"name":"Ladder","origin":"A gift from a neighbor","parents":"nobody","since":0,"care":{"water":"steady","light":"bright"},"plant":{"genes":{"bud":9,"speed":3,"color":4,"blush":3,"point":8},"stem":{"leaves":[{"angle":0,"height":0,"bud":4000},{"angle":180,"height":0,"bud":4000},{"angle":89,"height":3077,"bud":3520},{"angle":269,"height":3734,"bud":3415},{"angle":89,"height":6196,"bud":3300},{"angle":269,"height":6810,"bud":3300},{"angle":89,"height":9266,"bud":3300},{"angle":269,"height":9880,"bud":3300},{"angle":89,"height":12336,"bud":3300},{"angle":269,"height":12950,"bud":3300},{"angle":89,"height":15406,"bud":3300},{"angle":269,"height":16020,"bud":3300},{"angle":89,"height":18476,"bud":3300},{"angle":269,"height":19090,"bud":3300},{"angle":89,"height":21546,"bud":3300},{"angle":269,"height":22160,"bud":3300},{"angle":89,"height":24616,"bud":3300},{"angle":269,"height":25230,"bud":3300},{"angle":89,"height":27686,"bud":3300},{"angle":269,"height":28300,"bud":3300},{"angle":89,"height":30756,"bud":3300},{"angle":269,"height":31370,"bud":3300},{"angle":89,"height":33826,"bud":3300},{"angle":269,"height":34440,"bud":3300},{"angle":89,"height":36896,"bud":3300},{"angle":269,"height":37510,"bud":3300},{"angle":89,"height":39966,"bud":3300},{"angle":269,"height":40580,"bud":3300},{"angle":89,"height":43036,"bud":3300},{"angle":269,"height":43650,"bud":3300},{"angle":89,"height":46106,"bud":3300},{"angle":269,"height":46720,"bud":3300},{"angle":89,"height":49176,"bud":3300},{"angle":269,"height":49790,"bud":3300},{"angle":89,"height":52246,"bud":3300},{"angle":269,"height":52860,"bud":3300},{"angle":89,"height":55316,"bud":3300},{"angle":269,"height":55930,"bud":3300},{"angle":89,"height":58386,"bud":3300},{"angle":269,"height":59000,"bud":3300},{"angle":89,"height":61456,"bud":3300},{"angle":269,"height":62070,"bud":3300},{"angle":89,"height":64526,"bud":3300},{"angle":269,"height":65140,"bud":3300},{"angle":89,"height":67596,"bud":3300},{"angle":269,"height":68210,"bud":3300},{"angle":89,"height":70666,"bud":3300},{"angle":269,"height":71280,"bud":3300},{"angle":89,"height":73736,"bud":3300},{"angle":269,"height":74350,"bud":3300},{"angle":89,"height":76806,"bud":3300},{"angle":269,"height":77420,"bud":3300},{"angle":89,"height":79876,"bud":3300},{"angle":269,"height":80490,"bud":3300},{"angle":89,"height":82946,"bud":3300},{"angle":269,"height":83560,"bud":3300},{"angle":89,"height":86016,"bud":3300},{"angle":269,"height":86630,"bud":3300},{"angle":89,"height":89086,"bud":3300},{"angle":269,"height":89700,"bud":3300},{"angle":89,"height":92156,"bud":3300},{"angle":269,"height":92770,"bud":3300},{"angle":89,"height":95226,"bud":3300},{"angle":269,"height":95840,"bud":3300},{"angle":89,"height":98296,"bud":3300},{"angle":269,"height":98910,"bud":3300},{"angle":89,"height":101366,"bud":3300},{"angle":269,"height":101980,"bud":3300},{"angle":89,"height":104436,"bud":3300},{"angle":269,"height":105050,"bud":3300},{"angle":89,"height":107506,"bud":3300},{"angle":269,"height":108120,"bud":3300},{"angle":89,"height":110576,"bud":3300},{"angle":269,"height":111190,"bud":3300},{"angle":89,"height":113646,"bud":3300},{"angle":269,"height":114260,"bud":3300},{"angle":89,"height":116716,"bud":3300},{"angle":269,"height":117330,"bud":3300},{"angle":89,"height":119786,"bud":3300},{"angle":269,"height":120400,"bud":3300},{"angle":89,"height":122856,"bud":3300},{"angle":269,"height":123470,"bud":3300},{"angle":89,"height":125926,"bud":3300},{"angle":269,"height":126540,"bud":3300},{"angle":89,"height":128996,"bud":3300},{"angle":269,"height":129610,"bud":3300},{"angle":89,"height":132066,"bud":3300},{"angle":269,"height":132680,"bud":3300},{"angle":89,"height":135136,"bud":3300},{"angle":269,"height":135750,"bud":3300},{"angle":89,"height":138206,"bud":3300},{"angle":269,"height":138820,"bud":3300},{"angle":89,"height":141276,"bud":3300},{"angle":269,"height":141890,"bud":3300},{"angle":89,"height":144346,"bud":3300},{"angle":269,"height":144960,"bud":3300},{"angle":89,"height":147416,"bud":3300},{"angle":269,"height":148030,"bud":3300},{"angle":89,"height":150486,"bud":3300},{"angle":269,"height":151100,"bud":3300},{"angle":89,"height":153556,"bud":3300},{"angle":269,"height":154170,"bud":3300},{"angle":89,"height":156626,"bud":3300},{"angle":269,"height":157240,"bud":3300},{"angle":89,"height":159696,"bud":3300},{"angle":269,"height":160310,"bud":3300},{"angle":89,"height":162766,"bud":3300},{"angle":269,"height":163380,"bud":3300},{"angle":89,"height":165836,"bud":3300},{"angle":269,"height":166450,"bud":3300},{"angle":89,"height":168906,"bud":3300},{"angle":269,"height":169520,"bud":3300},{"angle":89,"height":171976,"bud":3300},{"angle":269,"height":172590,"bud":3300},{"angle":89,"height":175046,"bud":3300},{"angle":269,"height":175660,"bud":3300},{"angle":89,"height":178116,"bud":3300},{"angle":269,"height":178730,"bud":3300},{"angle":89,"height":181186,"bud":3300},{"angle":269,"height":181800,"bud":3300},{"angle":89,"height":184256,"bud":3300},{"angle":269,"height":184870,"bud":3300},{"angle":89,"height":187326,"bud":3300},{"angle":269,"height":187940,"bud":3300}],"tip":{"height":189782,"bud":3300}},"weeks":[{"care":{"water":"steady","light":"bright"},"leaf_count":2,"tip":{"height":0,"bud":4000},"pattern":"too_young"},{"care":{"water":"steady","light":"bright"},"leaf_count":7,"tip":{"height":9266,"bud":3300},"pattern":"too_young"},{"care":{"water":"steady","light":"bright"},"leaf_count":12,"tip":{"height":17862,"bud":3300},"pattern":{"spirals":[1,1]}},{"care":{"water":"steady","light":"bright"},"leaf_count":18,"tip":{"height":26458,"bud":3300},"pattern":{"spirals":[1,1]}},{"care":{"water":"steady","light":"bright"},"leaf_count":24,"tip":{"height":35054,"bud":3300},"pattern":{"spirals":[1,1]}},{"care":{"water":"steady","light":"bright"},"leaf_count":30,"tip":{"height":43650,"bud":3300},"pattern":{"spirals":[1,1]}},{"care":{"water":"steady","light":"bright"},"leaf_count":35,"tip":{"height":52246,"bud":3300},"pattern":{"spirals":[1,1]}},{"care":{"water":"steady","light":"bright"},"leaf_count":40,"tip":{"height":60842,"bud":3300},"pattern":{"spirals":[1,1]}},{"care":{"water":"steady","light":"bright"},"leaf_count":46,"tip":{"height":69438,"bud":3300},"pattern":{"spirals":[1,1]}},{"care":{"water":"steady","light":"bright"},"leaf_count":52,"tip":{"height":78034,"bud":3300},"pattern":{"spirals":[1,1]}},{"care":{"water":"steady","light":"bright"},"leaf_count":58,"tip":{"height":86630,"bud":3300},"pattern":{"spirals":[1,1]}},{"care":{"water":"steady","light":"bright"},"leaf_count":63,"tip":{"height":95226,"bud":3300},"pattern":{"spirals":[1,1]}},{"care":{"water":"steady","light":"bright"},"leaf_count":68,"tip":{"height":103822,"bud":3300},"pattern":{"spirals":[1,1]}},{"care":{"water":"steady","light":"bright"},"leaf_count":74,"tip":{"height":112418,"bud":3300},"pattern":{"spirals":[1,1]}},{"care":{"water":"steady","light":"bright"},"leaf_count":80,"tip":{"height":121014,"bud":3300},"pattern":{"spirals":[1,1]}},{"care":{"water":"steady","light":"bright"},"leaf_count":86,"tip":{"height":129610,"bud":3300},"pattern":{"spirals":[1,1]}},{"care":{"water":"steady","light":"bright"},"leaf_count":91,"tip":{"height":138206,"bud":3300},"pattern":{"spirals":[1,1]}},{"care":{"water":"steady","light":"bright"},"leaf_count":96,"tip":{"height":146802,"bud":3300},"pattern":{"spirals":[1,1]}},{"care":{"water":"steady","light":"bright"},"leaf_count":102,"tip":{"height":155398,"bud":3300},"pattern":{"spirals":[1,1]}},{"care":{"water":"steady","light":"bright"},"leaf_count":108,"tip":{"height":163994,"bud":3300},"pattern":{"spirals":[1,1]}},{"care":{"water":"steady","light":"bright"},"leaf_count":114,"tip":{"height":172590,"bud":3300},"pattern":{"spirals":[1,1]}},{"care":{"water":"steady","light":"bright"},"leaf_count":119,"tip":{"height":181186,"bud":3300},"pattern":{"spirals":[1,1]}},{"care":{"water":"steady","light":"bright"},"leaf_count":124,"tip":{"height":189782,"bud":3300},"pattern":{"spirals":[1,1]}}]},"rooted":[123],"pinched":[{"leaf":123,"week":22}]},{"id":5,"name":"Olive","origin":"Rooted from leaf 210 of Juniper","parents":{"cutting":[1,209]},"since":22,"care":{"water":"steady","light":"bright"},"plant":{"genes":{"bud":2,"speed":9,"color":5,"blush":7,"point":7},"stem":{"leaves":[{"angle":0,"height":0,"bud":992}],"tip":{"height":0,"bud":992}},"weeks":[{"care":{"water":"steady","light":"bright"},"leaf_count":1,"tip":{"height":0,"bud":992},"pattern":"too_young"}]},"rooted":[],"pinched":[]},{"id":6,"name":"Thimble","origin":"Rooted from leaf 124 of Ladder","parents":{"cutting":[4,123]},"since":22,"care":{"water":"steady","light":"bright"},"plant":{"genes":{"bud":9,"speed":3,"color":4,"blush":3,"point":8},"stem":{"leaves":[{"angle":0,"height":0,"bud":4000}],"tip":{"height":0,"bud":4000}},"weeks":[{"care":{"water":"steady","light":"bright"},"leaf_count":1,"tip":{"height":0,"bud":4000},"pattern":"too_young"}]},"rooted":[],"pinched":[]},null,null],"almanac":{"specimens":[{"pattern":{"spirals":[1,1]},"name":"Ladder","genes":{"bud":9,"speed":3,"color":4,"blush":3,"point":8},"light":"bright","weeks_held":21,"leaves":[{"angle":89,"height":168906,"bud":3300},{"angle":269,"height":169520,"bud":3300},{"angle":89,"height":171976,"bud":3300},{"angle":269,"height":172590,"bud":3300},{"angle":89,"height":175046,"bud":3300},{"angle":269,"height":175660,"bud":3300},{"angle":89,"height":178116,"bud":3300},{"angle":269,"height":178730,"bud":3300},{"angle":89,"height":181186,"bud":3300},{"angle":269,"height":181800,"bud":3300},{"angle":89,"height":184256,"bud":3300},{"angle":269,"height":184870,"bud":3300},{"angle":89,"height":187326,"bud":3300},{"angle":269,"height":187940,"bud":3300}],"recipe":{"plant_id":4,"genes":{"bud":9,"speed":3,"color":4,"blush":3,"point":8},"start":"seed","care":[{"water":"steady","light":"bright"},{"water":"steady","light":"bright"},{"water":"steady","light":"bright"},{"water":"steady","light":"bright"},{"water":"steady","light":"bright"},{"water":"steady","light":"bright"},{"water":"steady","light":"bright"},{"water":"steady","light":"bright"},{"water":"steady","light":"bright"},{"water":"steady","light":"bright"},{"water":"steady","light":"bright"},{"water":"steady","light":"bright"},{"water":"steady","light":"bright"},{"water":"steady","light":"bright"},{"water":"steady","light":"bright"},{"water":"steady","light":"bright"},{"water":"steady","light":"bright"},{"water":"steady","light":"bright"},{"water":"steady","light":"bright"},{"water":"steady","light":"bright"},{"water":"steady","light":"bright"},{"water":"steady","light":"bright"}]}},{"pattern":{"spirals":[3,5]},"name":"Clover","genes":{"bud":5,"speed":7,"color":8,"blush":4,"point":4},"light":"bright","weeks_held":19,"leaves":[{"angle":270,"height":57032,"bud":1220},{"angle":135,"height":57328,"bud":1220},{"angle":353,"height":57476,"bud":1220},{"angle":219,"height":57772,"bud":1220},{"angle":78,"height":57920,"bud":1220},{"angle":298,"height":58068,"bud":1220},{"angle":162,"height":58364,"bud":1220},{"angle":21,"height":58512,"bud":1220},{"angle":247,"height":58808,"bud":1220},{"angle":105,"height":58956,"bud":1220},{"angle":326,"height":59104,"bud":1220},{"angle":190,"height":59400,"bud":1220},{"angle":48,"height":59548,"bud":1220},{"angle":275,"height":59844,"bud":1220},{"angle":133,"height":59992,"bud":1220},{"angle":353,"height":60140,"bud":1220},{"angle":218,"height":60436,"bud":1220},{"angle":76,"height":60584,"bud":1220},{"angle":302,"height":60880,"bud":1220},{"angle":161,"height":61028,"bud":1220},{"angle":21,"height":61176,"bud":1220},{"angle":245,"height":61472,"bud":1220},{"angle":104,"height":61620,"bud":1220},{"angle":330,"height":61916,"bud":1220},{"angle":188,"height":62064,"bud":1220},{"angle":49,"height":62212,"bud":1220},{"angle":273,"height":62508,"bud":1220},{"angle":131,"height":62656,"bud":1220},{"angle":358,"height":62952,"bud":1220},{"angle":216,"height":63100,"bud":1220},{"angle":76,"height":63248,"bud":1220},{"angle":301,"height":63544,"bud":1220},{"angle":159,"height":63692,"bud":1220},{"angle":25,"height":63988,"bud":1220},{"angle":244,"height":64136,"bud":1220},{"angle":104,"height":64284,"bud":1220},{"angle":328,"height":64580,"bud":1220},{"angle":187,"height":64728,"bud":1220},{"angle":53,"height":65024,"bud":1220},{"angle":271,"height":65172,"bud":1220},{"angle":132,"height":65320,"bud":1220}],"recipe":{"plant_id":2,"genes":{"bud":5,"speed":7,"color":8,"blush":4,"point":4},"start":"seed","care":[{"water":"steady","light":"bright"},{"water":"steady","light":"bright"},{"water":"steady","light":"bright"},{"water":"steady","light":"bright"},{"water":"steady","light":"bright"},{"water":"steady","light":"bright"},{"water":"steady","light":"bright"},{"water":"steady","light":"bright"},{"water":"steady","light":"bright"},{"water":"steady","light":"bright"},{"water":"steady","light":"bright"},{"water":"steady","light":"bright"},{"water":"steady","light":"bright"},{"water":"steady","light":"bright"},{"water":"steady","light":"bright"},{"water":"steady","light":"bright"},{"water":"steady","light":"bright"},{"water":"steady","light":"bright"},{"water":"steady","light":"bright"},{"water":"steady","light":"bright"},{"water":"steady","light":"bright"},{"water":"steady","light":"bright"}]}},{"pattern":{"spirals":[2,2]},"name":"Button","genes":{"bud":7,"speed":2,"color":2,"blush":9,"point":2},"light":"bright","weeks_held":18,"leaves":[{"angle":224,"height":49829,"bud":2000},{"angle":34,"height":50018,"bud":2000},{"angle":133,"height":50963,"bud":2000},{"angle":305,"height":51152,"bud":2000},{"angle":44,"height":52097,"bud":2000},{"angle":215,"height":52286,"bud":2000},{"angle":314,"height":53231,"bud":2000},{"angle":126,"height":53420,"bud":2000},{"angle":225,"height":54365,"bud":2000},{"angle":35,"height":54554,"bud":2000},{"angle":134,"height":55499,"bud":2000},{"angle":306,"height":55688,"bud":2000},{"angle":45,"height":56633,"bud":2000},{"angle":216,"height":56822,"bud":2000},{"angle":315,"height":57767,"bud":2000},{"angle":127,"height":57956,"bud":2000},{"angle":226,"height":58901,"bud":2000},{"angle":36,"height":59090,"bud":2000},{"angle":135,"height":60035,"bud":2000},{"angle":307,"height":60224,"bud":2000},{"angle":46,"height":61169,"bud":2000},{"angle":217,"height":61358,"bud":2000},{"angle":316,"height":62303,"bud":2000},{"angle":128,"height":62492,"bud":2000}],"recipe":{"plant_id":3,"genes":{"bud":7,"speed":2,"color":2,"blush":9,"point":2},"start":"seed","care":[{"water":"steady","light":"bright"},{"water":"steady","light":"bright"},{"water":"steady","light":"bright"},{"water":"steady","light":"bright"},{"water":"steady","light":"bright"},{"water":"steady","light":"bright"},{"water":"steady","light":"bright"},{"water":"steady","light":"bright"},{"water":"steady","light":"bright"},{"water":"steady","light":"bright"},{"water":"steady","light":"bright"},{"water":"steady","light":"bright"},{"water":"steady","light":"bright"},{"water":"steady","light":"bright"},{"water":"steady","light":"bright"},{"water":"steady","light":"bright"},{"water":"steady","light":"bright"},{"water":"steady","light":"bright"},{"water":"steady","light":"bright"},{"water":"steady","light":"bright"},{"water":"steady","light":"bright"},{"water":"steady","light":"bright"}]}},{"pattern":{"spirals":[5,8]},"name":"Juniper","genes":{"bud":2,"speed":9,"color":5,"blush":7,"point":7},"light":"full_sun","weeks_held":5,"leaves":[{"angle":257,"height":38313,"bud":929},{"angle":123,"height":38420,"bud":916},{"angle":347,"height":38524,"bud":903},{"angle":209,"height":38625,"bud":891},{"angle":74,"height":38724,"bud":879},{"angle":296,"height":38820,"bud":867},{"angle":161,"height":38913,"bud":855},{"angle":25,"height":39004,"bud":844},{"angle":246,"height":39092,"bud":833},{"angle":111,"height":39178,"bud":822},{"angle":333,"height":39262,"bud":811},{"angle":197,"height":39424,"bud":790},{"angle":61,"height":39502,"bud":780},{"angle":282,"height":39578,"bud":770},{"angle":146,"height":39652,"bud":760},{"angle":8,"height":39724,"bud":750},{"angle":233,"height":39794,"bud":740},{"angle":97,"height":39862,"bud":731},{"angle":318,"height":39928,"bud":722},{"angle":178,"height":39993,"bud":713},{"angle":40,"height":40056,"bud":704},{"angle":265,"height":40177,"bud":686},{"angle":128,"height":40235,"bud":678},{"angle":349,"height":40292,"bud":670},{"angle":211,"height":40348,"bud":662},{"angle":73,"height":40402,"bud":654},{"angle":297,"height":40455,"bud":646},{"angle":159,"height":40507,"bud":638},{"angle":20,"height":40557,"bud":630},{"angle":241,"height":40606,"bud":623},{"angle":104,"height":40654,"bud":616},{"angle":326,"height":40701,"bud":609},{"angle":188,"height":40747,"bud":602},{"angle":49,"height":40793,"bud":600},{"angle":272,"height":40839,"bud":600},{"angle":134,"height":40885,"bud":600},{"angle":356,"height":40931,"bud":600},{"angle":218,"height":40977,"bud":600},{"angle":80,"height":41023,"bud":600},{"angle":302,"height":41069,"bud":600},{"angle":164,"height":41115,"bud":600},{"angle":26,"height":41161,"bud":600},{"angle":248,"height":41207,"bud":600},{"angle":110,"height":41253,"bud":600},{"angle":332,"height":41299,"bud":600},{"angle":194,"height":41345,"bud":600},{"angle":56,"height":41391,"bud":600},{"angle":278,"height":41437,"bud":600},{"angle":140,"height":41483,"bud":600},{"angle":2,"height":41529,"bud":600},{"angle":224,"height":41575,"bud":600},{"angle":86,"height":41621,"bud":600},{"angle":308,"height":41667,"bud":600},{"angle":170,"height":41713,"bud":600},{"angle":32,"height":41759,"bud":600},{"angle":254,"height":41805,"bud":600},{"angle":116,"height":41851,"bud":600},{"angle":338,"height":41897,"bud":600},{"angle":200,"height":41943,"bud":600},{"angle":62,"height":41989,"bud":600},{"angle":284,"height":42035,"bud":600},{"angle":146,"height":42081,"bud":600},{"angle":8,"height":42127,"bud":600},{"angle":230,"height":42173,"bud":600},{"angle":92,"height":42219,"bud":600},{"angle":314,"height":42265,"bud":600},{"angle":176,"height":42311,"bud":600},{"angle":38,"height":42366,"bud":593},{"angle":260,"height":42419,"bud":586},{"angle":122,"height":42471,"bud":579},{"angle":344,"height":42522,"bud":572},{"angle":206,"height":42571,"bud":565},{"angle":69,"height":42619,"bud":559},{"angle":290,"height":42666,"bud":553},{"angle":153,"height":42712,"bud":547},{"angle":14,"height":42757,"bud":541},{"angle":236,"height":42801,"bud":535},{"angle":98,"height":42844,"bud":529},{"angle":320,"height":42886,"bud":523},{"angle":182,"height":42927,"bud":517},{"angle":44,"height":42967,"bud":511}],"recipe":{"plant_id":1,"genes":{"bud":2,"speed":9,"color":5,"blush":7,"point":7},"start":"seed","care":[{"water":"steady","light":"bright"},{"water":"steady","light":"bright"},{"water":"steady","light":"bright"},{"water":"steady","light":"bright"},{"water":"steady","light":"bright"},{"water":"steady","light":"bright"},{"water":"steady","light":"bright"},{"water":"steady","light":"bright"},{"water":"steady","light":"bright"},{"water":"steady","light":"bright"},{"water":"generous","light":"full_sun"}]}},{"pattern":{"spirals":[8,13]},"name":"Juniper","genes":{"bud":2,"speed":9,"color":5,"blush":7,"point":7},"light":"full_sun","weeks_held":11,"leaves":[{"angle":357,"height":45362,"bud":496},{"angle":219,"height":45400,"bud":496},{"angle":81,"height":45438,"bud":496},{"angle":304,"height":45476,"bud":496},{"angle":166,"height":45514,"bud":496},{"angle":28,"height":45552,"bud":496},{"angle":250,"height":45590,"bud":496},{"angle":112,"height":45628,"bud":496},{"angle":334,"height":45666,"bud":496},{"angle":196,"height":45704,"bud":496},{"angle":58,"height":45742,"bud":496},{"angle":281,"height":45780,"bud":496},{"angle":143,"height":45818,"bud":496},{"angle":5,"height":45856,"bud":496},{"angle":227,"height":45894,"bud":496},{"angle":89,"height":45932,"bud":496},{"angle":311,"height":45970,"bud":496},{"angle":173,"height":46008,"bud":496},{"angle":35,"height":46046,"bud":496},{"angle":258,"height":46084,"bud":496},{"angle":120,"height":46122,"bud":496},{"angle":342,"height":46160,"bud":496},{"angle":204,"height":46198,"bud":496},{"angle":66,"height":46236,"bud":496},{"angle":288,"height":46274,"bud":496},{"angle":150,"height":46312,"bud":496},{"angle":12,"height":46350,"bud":496},{"angle":235,"height":46388,"bud":496},{"angle":97,"height":46426,"bud":496},{"angle":319,"height":46464,"bud":496},{"angle":181,"height":46502,"bud":496},{"angle":43,"height":46540,"bud":496},{"angle":265,"height":46578,"bud":496},{"angle":127,"height":46616,"bud":496},{"angle":349,"height":46654,"bud":496},{"angle":212,"height":46692,"bud":496},{"angle":74,"height":46730,"bud":496},{"angle":296,"height":46768,"bud":496},{"angle":158,"height":46806,"bud":496},{"angle":20,"height":46844,"bud":496},{"angle":242,"height":46882,"bud":496},{"angle":104,"height":46920,"bud":496},{"angle":326,"height":46958,"bud":496},{"angle":189,"height":46996,"bud":496},{"angle":51,"height":47034,"bud":496},{"angle":273,"height":47072,"bud":496},{"angle":135,"height":47110,"bud":496},{"angle":357,"height":47148,"bud":496},{"angle":219,"height":47186,"bud":496},{"angle":81,"height":47224,"bud":496},{"angle":303,"height":47262,"bud":496},{"angle":166,"height":47300,"bud":496},{"angle":28,"height":47338,"bud":496},{"angle":250,"height":47376,"bud":496},{"angle":112,"height":47414,"bud":496},{"angle":334,"height":47452,"bud":496},{"angle":196,"height":47490,"bud":496},{"angle":58,"height":47528,"bud":496},{"angle":280,"height":47566,"bud":496},{"angle":143,"height":47604,"bud":496},{"angle":5,"height":47642,"bud":496},{"angle":227,"height":47680,"bud":496},{"angle":89,"height":47718,"bud":496},{"angle":311,"height":47756,"bud":496},{"angle":173,"height":47794,"bud":496},{"angle":35,"height":47832,"bud":496},{"angle":257,"height":47870,"bud":496},{"angle":120,"height":47908,"bud":496},{"angle":342,"height":47946,"bud":496},{"angle":204,"height":47984,"bud":496},{"angle":66,"height":48022,"bud":496},{"angle":288,"height":48060,"bud":496},{"angle":150,"height":48098,"bud":496},{"angle":12,"height":48136,"bud":496},{"angle":234,"height":48174,"bud":496},{"angle":97,"height":48212,"bud":496},{"angle":319,"height":48250,"bud":496},{"angle":181,"height":48288,"bud":496},{"angle":43,"height":48326,"bud":496},{"angle":265,"height":48364,"bud":496},{"angle":127,"height":48402,"bud":496},{"angle":349,"height":48440,"bud":496},{"angle":211,"height":48478,"bud":496},{"angle":74,"height":48516,"bud":496},{"angle":296,"height":48554,"bud":496},{"angle":158,"height":48592,"bud":496},{"angle":20,"height":48630,"bud":496},{"angle":242,"height":48668,"bud":496},{"angle":104,"height":48706,"bud":496},{"angle":326,"height":48744,"bud":496},{"angle":188,"height":48782,"bud":496},{"angle":51,"height":48820,"bud":496}],"recipe":{"plant_id":1,"genes":{"bud":2,"speed":9,"color":5,"blush":7,"point":7},"start":"seed","care":[{"water":"steady","light":"bright"},{"water":"steady","light":"bright"},{"water":"steady","light":"bright"},{"water":"steady","light":"bright"},{"water":"steady","light":"bright"},{"water":"steady","light":"bright"},{"water":"steady","light":"bright"},{"water":"steady","light":"bright"},{"water":"steady","light":"bright"},{"water":"steady","light":"bright"},{"water":"generous","light":"full_sun"},{"water":"generous","light":"full_sun"},{"water":"generous","light":"full_sun"},{"water":"generous","light":"full_sun"},{"water":"generous","light":"full_sun"},{"water":"generous","light":"full_sun"},{"water":"generous","light":"full_sun"},{"water":"generous","light":"full_sun"},{"water":"generous","light":"full_sun"},{"water":"generous","light":"full_sun"},{"water":"generous","light":"full_sun"},{"water":"generous","light":"full_sun"}]}}]},"next_id":7,"departed":[]}