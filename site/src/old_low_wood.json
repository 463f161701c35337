{"herd":{"distance":43000,"unducked":[{"llama":2,"branch":0,"at":76800},{"llama":0,"branch":1,"at":130000},{"llama":2,"branch":1,"at":174800}],"pace":0,"postures":[{"crouch":1,"crouch_speed":0,"lurch":{"offset":-0.03292542021457391,"speed":0.6094283714924593},"sway":{"offset":0.004685920330920527,"speed":-0.18713178432473673}},{"crouch":0,"crouch_speed":0,"lurch":{"offset":-0.03292542021457391,"speed":0.6094283714924593},"sway":{"offset":0,"speed":0}},{"crouch":0,"crouch_speed":0,"lurch":{"offset":-0.03292542021457391,"speed":0.6094283714924593},"sway":{"offset":0,"speed":0}},{"crouch":0,"crouch_speed":0,"lurch":{"offset":-0.03292542021457391,"speed":0.6094283714924593},"sway":{"offset":0,"speed":0}}],"low_points":[]},"cargo":{"potatoes":[{"place":{"on":0},"position":{"x":448.0062131061086,"y":-87.41669652693788},"angle":0.04118739366283469,"velocity":{"x":-1.9974112624922027,"y":-3.216440478855646},"spin":-0.2183126415591523,"steps_adrift":0},{"place":{"on":1},"position":{"x":215.6168838498201,"y":-142.24208149902856},"angle":-0.03424661432288779,"velocity":{"x":0.6094073370839095,"y":-0.0000033427527545062825},"spin":4.0098416160445853e-7,"steps_adrift":0},{"place":{"on":2},"position":{"x":-8.211117776859673,"y":-142.89144626907947},"angle":0.023564767338239187,"velocity":{"x":0.6094185211882089,"y":0.000008433742857784638},"spin":5.207990296528109e-7,"steps_adrift":0},{"place":{"on":3},"position":{"x":-231.57201768711215,"y":-143.88284758532913},"angle":0.033375951324400625,"velocity":{"x":0.609404360441521,"y":-0.000007001797975076067},"spin":4.146018365044745e-7,"steps_adrift":0},{"place":{"on":0},"position":{"x":407.4023860746981,"y":-89.58639962793669},"angle":-0.22191233911553832,"velocity":{"x":-2.400589351837983,"y":4.275729945956633},"spin":-0.20134317600377424,"steps_adrift":0},{"place":{"on":1},"position":{"x":179.63266199030468,"y":-142.85068331124893},"angle":0.09093230847475817,"velocity":{"x":0.6094291924121631,"y":-0.000003951915661387536},"spin":2.2213679779684831e-7,"steps_adrift":0},{"place":{"on":2},"position":{"x":-46.78436138881151,"y":-144.66413364960673},"angle":-0.4236660932318962,"velocity":{"x":0.6094230689366346,"y":-2.3124272844997238e-7},"spin":-9.466399644548145e-9,"steps_adrift":0},{"place":{"on":3},"position":{"x":-269.7277359222537,"y":-141.57721999024474},"angle":-0.02913803100722475,"velocity":{"x":0.6093851269991486,"y":0.000006623819446461754},"spin":-4.7517541440836823e-7,"steps_adrift":0},{"place":{"on":0},"position":{"x":460.49321294748444,"y":-110.56046102191354},"angle":0.25320710632290266,"velocity":{"x":-6.73018386640775,"y":-5.959355379073643},"spin":-0.18976679389126316,"steps_adrift":0},{"place":{"on":1},"position":{"x":195.5715235705223,"y":-165.2267869616224},"angle":-0.046369027513864666,"velocity":{"x":0.6093870746254131,"y":-0.000008047358675397296},"spin":1.3602058988851648e-7,"steps_adrift":0},{"place":{"on":2},"position":{"x":14.766313570454857,"y":-162.75051267439605},"angle":0.3343198340929786,"velocity":{"x":0.6094037991257703,"y":0.000026481067783701608},"spin":-8.272822596915708e-7,"steps_adrift":0},{"place":{"on":3},"position":{"x":-252.83672774097872,"y":-165.07529055359484},"angle":-0.05881097070678194,"velocity":{"x":0.6093731175416166,"y":-0.000001988211015098701},"spin":-0.0000010948543850178122,"steps_adrift":0},{"place":{"on":0},"position":{"x":419.0704856628843,"y":-115.98028767114089},"angle":-0.20792928955991014,"velocity":{"x":-7.714858403310862,"y":2.025321774472547},"spin":-0.1980258187852077,"steps_adrift":0},{"place":{"on":1},"position":{"x":237.69409105287534,"y":-164.80812244918272},"angle":0.30437053471861414,"velocity":{"x":0.609397052980292,"y":-0.0000172055521689036},"spin":-0.000001237390286703102,"steps_adrift":0},{"place":{"on":2},"position":{"x":-22.029191583824517,"y":-170.0230413914676},"angle":0.40740216882887664,"velocity":{"x":0.6093779240192158,"y":0.00005069174182534337},"spin":-0.000001359181850911232,"steps_adrift":0},{"place":{"on":3},"position":{"x":-208.70566566668006,"y":-161.968717214476},"angle":0.26723135945496046,"velocity":{"x":0.6093922176431325,"y":-0.00002861649798863681},"spin":-0.000001931127925322657,"steps_adrift":0},{"place":{"on":0},"position":{"x":436.23988713114574,"y":-141.97740103104795},"angle":-0.5292201497919554,"velocity":{"x":-12.909628473563421,"y":-1.336678740715265},"spin":-0.1947478301791271,"steps_adrift":0},{"place":{"on":1},"position":{"x":196.13109286093265,"y":-190.25754751178525},"angle":-0.053353761603181525,"velocity":{"x":0.6092495601667587,"y":0.00001239959958461545},"spin":-0.000002312781218498663,"steps_adrift":0},{"place":{"on":2},"position":{"x":-0.09804838490898354,"y":-189.34212184808075},"angle":0.0007278301807353112,"velocity":{"x":0.6093873781782476,"y":0.000043725916920240844},"spin":5.087858477358417e-7,"steps_adrift":0},{"place":{"on":3},"position":{"x":-227.42324699085145,"y":-187.0434673801846},"angle":-0.0352925991848245,"velocity":{"x":0.6093476021582612,"y":-0.00006406820637606263},"spin":-1.6642735779796204e-8,"steps_adrift":0},{"place":{"on":0},"position":{"x":391.618499644312,"y":-130.5561121367807},"angle":-0.8632250733832154,"velocity":{"x":-10.60627570208059,"y":7.454775329965512},"spin":-0.1976406253866531,"steps_adrift":0},{"place":{"on":1},"position":{"x":233.32445692351203,"y":-191.15003364483235},"angle":-0.05206477998961438,"velocity":{"x":0.6093555808274127,"y":-0.00004706582561983067},"spin":0.0000015473835127360163,"steps_adrift":0},{"place":{"on":2},"position":{"x":-55.01406224325961,"y":-179.93148528129345},"angle":-0.6162278515101681,"velocity":{"x":0.6093883642869706,"y":-0.000060861886718913735},"spin":-0.000004666356664666592,"steps_adrift":0},{"place":{"on":3},"position":{"x":-275.76574538535175,"y":-183.67334524675354},"angle":-0.6732452541404496,"velocity":{"x":0.6093552107816027,"y":0.000046530761801898524},"spin":0.0000020700419124369746,"steps_adrift":0},{"place":{"on":0},"position":{"x":472.0011939046703,"y":-137.52399180975144},"angle":1.5657346142250406,"velocity":{"x":-11.794846463360082,"y":-8.139132163856136},"spin":-0.1870406817940587,"steps_adrift":0},{"place":{"on":1},"position":{"x":164.75203968095136,"y":-172.91345539319838},"angle":-1.355355403022419,"velocity":{"x":0.6093778389056578,"y":0.000026329302689723185},"spin":-0.000004650518902045814,"steps_adrift":0},{"place":{"on":2},"position":{"x":-27.1740621788455,"y":-202.43143678173436},"angle":-1.0230218940431801,"velocity":{"x":0.6093312490049623,"y":0.00005582967802467553},"spin":2.2211723809534427e-7,"steps_adrift":0},{"place":{"on":3},"position":{"x":-245.60178739730958,"y":-209.08686700064789},"angle":-0.2978604184455409,"velocity":{"x":0.6092194466435064,"y":-0.00005051866556302922},"spin":-0.000003993691413435289,"steps_adrift":0},{"place":{"on":0},"position":{"x":415.5458421892244,"y":-158.4713513461055},"angle":-0.791053171332086,"velocity":{"x":-17.849001956796403,"y":4.032906088865882},"spin":-0.28534551634878524,"steps_adrift":0},{"place":{"on":1},"position":{"x":215.1498696833473,"y":-215.0996678520883},"angle":-0.12430515226176458,"velocity":{"x":0.6092271452380547,"y":7.560629339999583e-7},"spin":-0.000003960860983532959,"steps_adrift":0},{"place":{"on":2},"position":{"x":23.600133693406377,"y":-206.59589846886362},"angle":0.845012018565857,"velocity":{"x":0.6093832043630644,"y":0.000045987326601554075},"spin":-8.69085592674989e-7,"steps_adrift":0},{"place":{"on":3},"position":{"x":-282.0705284257056,"y":-208.56145649915345},"angle":-0.5137969683485911,"velocity":{"x":0.6093988839275619,"y":0.000012566201564514072},"spin":0.0000020700419124279592,"steps_adrift":0},{"place":{"on":0},"position":{"x":457.85719149066546,"y":-164.46452097858307},"angle":0.42296213559114576,"velocity":{"x":-17.066792219295554,"y":-5.291282376277515},"spin":-0.20721762931466445,"steps_adrift":0},{"place":{"on":1},"position":{"x":172.30164797531177,"y":-207.28977697276903},"angle":-0.7176853041933107,"velocity":{"x":0.6092200171456252,"y":0.000016077898015192375},"spin":-0.000004650518902045814,"steps_adrift":0},{"place":{"on":2},"position":{"x":-53.80821104971844,"y":-210.97236762262025},"angle":-0.6943455236495851,"velocity":{"x":0.6092531206959454,"y":-0.000032416561872683386},"spin":-0.000004666356664667739,"steps_adrift":0},{"place":{"on":3},"position":{"x":-197.29591581307568,"y":-199.89530473134124},"angle":1.6728767473265203,"velocity":{"x":0.609372581522812,"y":-0.00007223577084015839},"spin":-1.6642735779717218e-8,"steps_adrift":0},{"place":{"on":0},"position":{"x":386.89108478981876,"y":-161.92536058696055},"angle":-1.3020897330168308,"velocity":{"x":-18.408396308439766,"y":8.510650393606289},"spin":-0.287006600880498,"steps_adrift":0},{"place":{"on":1},"position":{"x":251.0159436045554,"y":-217.17531486253415},"angle":1.6446413486743712,"velocity":{"x":0.6094124851388675,"y":-0.00004438257250211703},"spin":0.0000015473835127362983,"steps_adrift":0},{"place":{"on":2},"position":{"x":-7.142364389641376,"y":-226.90432997177825},"angle":0.05300216970346937,"velocity":{"x":0.6093548265996244,"y":0.0000644336876118671},"spin":-8.69085592676526e-7,"steps_adrift":0},{"place":{"on":3},"position":{"x":-255.36304184314892,"y":-231.31215513045703},"angle":-0.1424094649603455,"velocity":{"x":1.6020404774396007,"y":0.11110670451050274},"spin":0.07438225017815679,"steps_adrift":0},{"place":{"on":0},"position":{"x":413.01221612372336,"y":-186.27397819004858},"angle":15.667678871177763,"velocity":{"x":-24.151924177629496,"y":3.5281654755974525},"spin":-0.13589017000572706,"steps_adrift":0}],"solver":{"last_impulses":[[500,{"press":0,"grip":-0.0,"twist":0}],[1500,{"press":0,"grip":0,"twist":0}],[2500,{"press":10.304221716726456,"grip":-0.5331272397289364,"twist":15.456332575089684}],[5505,{"press":26.947969789788086,"grip":-0.4358607265271495,"twist":35.23166328059919}],[8510,{"press":0,"grip":0,"twist":-0.0}],[9510,{"press":31.94428340985678,"grip":22.061248007687652,"twist":32.1619278833432}],[13515,{"press":20.350779883755347,"grip":5.826473055992093,"twist":14.145431450559942}],[16500,{"press":0,"grip":0,"twist":0}],[17500,{"press":24.560766854490215,"grip":5.364270245874033,"twist":36.841150281735324}],[18000,{"press":0,"grip":-0.0,"twist":-0.0}],[21505,{"press":13.293702839597346,"grip":-4.100443327916645,"twist":11.51651307023042}],[22004,{"press":0,"grip":-0.0,"twist":-0.0}],[24510,{"press":5.332571898192794,"grip":3.404427813334725,"twist":-6.873810450516298}],[24511,{"press":0,"grip":0,"twist":-0.0}],[26008,{"press":3.0059446494888413,"grip":-2.081112057726695,"twist":-4.267977274918375}],[28515,{"press":0,"grip":0,"twist":0}],[29515,{"press":18.989962851653473,"grip":3.8901430847787832,"twist":17.398200707074427}],[30515,{"press":0,"grip":0,"twist":0}],[34502,{"press":15.453789632724897,"grip":3.860738794070064,"twist":23.180684449087344}],[32001,{"press":0,"grip":0,"twist":-0.0}],[33001,{"press":0,"grip":0,"twist":-0.0}],[33002,{"press":6.109957523717228,"grip":-1.056632320771928,"twist":-9.164936285575843}],[34002,{"press":0,"grip":-0.0,"twist":-0.0}],[37004,{"press":15.426030557511739,"grip":-1.8561562136212908,"twist":3.6151711989376283}],[36020,{"press":0,"grip":0,"twist":0}],[36021,{"press":0,"grip":0,"twist":0}],[36022,{"press":0,"grip":0,"twist":0}],[37022,{"press":0,"grip":0,"twist":0}],[42512,{"press":105.52416758141422,"grip":-8.887559160302047,"twist":108.26052070774814}],[41009,{"press":0,"grip":-0.0,"twist":-0.0}],[41010,{"press":38.700742427548946,"grip":3.689236506675965,"twist":-58.04995488536771}],[45012,{"press":4.490075903096438,"grip":1.8167223670123551,"twist":2.0584420243145143}],[46012,{"press":0,"grip":0,"twist":0}],[44029,{"press":15.264930597402243,"grip":-2.5851353376554345,"twist":2.025016529374214}],[45029,{"press":0,"grip":0,"twist":-0.0}],[45030,{"press":0,"grip":0,"twist":-0.0}],[48017,{"press":0,"grip":0,"twist":-0.0}],[48018,{"press":18.15946758779751,"grip":10.506722945401961,"twist":-27.175417442293973}],[49018,{"press":0,"grip":-0.0,"twist":-0.0}],[50032,{"press":16.030807529988774,"grip":-1.3833704343373552,"twist":24.04621129498316}],[54507,{"press":8.697227576395832,"grip":1.7208777080946007,"twist":-7.224651895094722}],[52006,{"press":12.39863382922059,"grip":5.309928097422694,"twist":-15.123943750653105}],[52038,{"press":0,"grip":-0.0,"twist":-0.0}],[57008,{"press":0,"grip":0,"twist":0}],[58008,{"press":0,"grip":0,"twist":0}],[58009,{"press":0,"grip":0,"twist":0}],[57026,{"press":0,"grip":-0.0,"twist":0}],[58040,{"press":82.76060560887639,"grip":17.64910571649056,"twist":64.0800420639991}],[62517,{"press":7.2552197842416355,"grip":-2.183110586599072,"twist":-5.1516948299764955}],[60013,{"press":0,"grip":-0.0,"twist":-0.0}],[60014,{"press":0,"grip":-0.0,"twist":-0.0}],[61014,{"press":13.720138014958037,"grip":-2.0604187457901757,"twist":5.920452130865434}],[64050,{"press":11.799015352812487,"grip":-0.66187970917134,"twist":-2.54414294669757}],[65050,{"press":0,"grip":-0.0,"twist":-0.0}],[69036,{"press":0,"grip":0,"twist":0}],[69037,{"press":7.665216359838958,"grip":0.6597988390681868,"twist":-2.928771829502314}],[69038,{"press":0,"grip":0,"twist":-0.0}],[73040,{"press":5.374652165621139,"grip":3.459779144509618,"twist":8.054529056096078}],[74040,{"press":0,"grip":0,"twist":-0.0}],[72057,{"press":0,"grip":-0.0,"twist":-0.0}],[72058,{"press":0,"grip":-0.0,"twist":-0.0}],[76045,{"press":0,"grip":0,"twist":-0.0}],[76046,{"press":6.134619119228378,"grip":1.4619109428935821,"twist":-3.9455793775157204}],[77060,{"press":0,"grip":0,"twist":0}],[78060,{"press":6.948322766909614,"grip":-0.6234243456261419,"twist":8.240503707941393}],[80501,{"press":10.561525481581276,"grip":0.12640928890745992,"twist":15.842288222371913}],[80048,{"press":12.580870055300435,"grip":2.139315070797613,"twist":15.708239107724022}],[81048,{"press":0,"grip":-0.0,"twist":-0.0}],[84052,{"press":0,"grip":0,"twist":-0.0}],[85052,{"press":0,"grip":0,"twist":-0.0}],[85053,{"press":0,"grip":0,"twist":-0.0}],[86052,{"press":0,"grip":0,"twist":-0.0}],[86053,{"press":9.03615140076939,"grip":0.03148891015423892,"twist":13.550793037637082}],[84070,{"press":0,"grip":-0.0,"twist":-0.0}],[88511,{"press":82.81471897865009,"grip":13.186298849994165,"twist":118.4620593992296}],[89056,{"press":84.47211271581067,"grip":-5.337834210096959,"twist":126.58259551699841}],[90056,{"press":0,"grip":0,"twist":-0.0}],[92516,{"press":0,"grip":0,"twist":-0.0}],[93044,{"press":9.96483278232148,"grip":5.235449901439659,"twist":-0.8066135444153719}],[97502,{"press":0.7868650806192176,"grip":0.5508055564334523,"twist":1.1802976209288263}],[98033,{"press":4.532875574173913,"grip":-2.0001502321830964,"twist":-6.799313361260869}],[98034,{"press":0,"grip":0,"twist":-0.0}],[100506,{"press":0.001990089105762696,"grip":-0.001393062374033887,"twist":0.002985133658644044}],[101506,{"press":13.383106946519456,"grip":6.854296296306048,"twist":-19.82314617285046}],[100020,{"press":10.460836699368329,"grip":0.2740744980850422,"twist":-12.414904348474765}],[100036,{"press":9.196217717379918,"grip":1.9447842628090228,"twist":-4.191584127179282}],[101036,{"press":0,"grip":0,"twist":-0.0}],[104056,{"press":6.628760537919611,"grip":2.501093539464316,"twist":8.422032011265633}],[104072,{"press":0,"grip":-0.0,"twist":0}],[105072,{"press":0,"grip":0,"twist":0}],[106072,{"press":0,"grip":0,"twist":0}],[104090,{"press":0,"grip":-0.0,"twist":0}],[109076,{"press":3.562726325908346,"grip":-0.5985835324570069,"twist":-4.535288432402277}],[109077,{"press":0,"grip":-0.0,"twist":-0.0}],[108094,{"press":4.327481524202194,"grip":-1.6376159651148432,"twist":-6.241857953369605}],[112064,{"press":1.1072436267878327,"grip":0.7750705387514829,"twist":1.660865440181749}],[113064,{"press":4.215715528576322,"grip":2.951000870003425,"twist":6.3235732928644826}],[112082,{"press":0,"grip":-0.0,"twist":0}],[116069,{"press":0,"grip":-0.0,"twist":0}],[116070,{"press":3.186484180420366,"grip":0.8327030644440714,"twist":-3.862903952682678}],[118085,{"press":1.635577623802202,"grip":-0.48393955694575436,"twist":-0.1140405696724877}],[122512,{"press":3.855493272651376,"grip":1.9630357543721102,"twist":-5.76417351631518}],[120074,{"press":0,"grip":-0.0,"twist":-0.0}],[121074,{"press":0,"grip":-0.0,"twist":-0.0}],[122074,{"press":2.6059718905124982,"grip":-1.4451288595476912,"twist":2.199942313650782}],[124516,{"press":2.793757725690032,"grip":-0.5862533592977474,"twist":3.139368134174568}],[124092,{"press":0,"grip":-0.0,"twist":-0.0}],[124093,{"press":0,"grip":-0.0,"twist":-0.0}],[124094,{"press":0,"grip":-0.0,"twist":-0.0}],[126094,{"press":3.8940897383949413,"grip":-1.2763966637519462,"twist":5.493411516502606}],[126108,{"press":0,"grip":0,"twist":-0.0}],[129066,{"press":1.396839023358656,"grip":-0.9777873163510592,"twist":2.095258535037984}],[129096,{"press":0,"grip":0,"twist":0}],[130096,{"press":1.7835423975529177,"grip":0.26718042896565003,"twist":2.6753135963293766}],[130097,{"press":0,"grip":0,"twist":0}],[132068,{"press":1.2295308664254951,"grip":0.6375134242728087,"twist":-1.828715926213076}],[133068,{"press":0,"grip":-0.0,"twist":-0.0}],[132102,{"press":2.6600865367374094,"grip":0.641690570045974,"twist":-0.05525022339793697}],[136089,{"press":0,"grip":0,"twist":0}],[136090,{"press":3.532559516417132,"grip":1.6187361447586595,"twist":-1.4671663458758633}],[138105,{"press":0,"grip":-0.0,"twist":0}],[140517,{"press":4.992562205633984,"grip":-1.5633228967737955,"twist":0.977288260100204}],[141517,{"press":0,"grip":-0.0,"twist":0}],[142517,{"press":0,"grip":-0.0,"twist":0}],[141078,{"press":6.68182922188305,"grip":-0.8364082504768714,"twist":3.4341142288424247}],[142078,{"press":0,"grip":0,"twist":-0.0}],[144501,{"press":0,"grip":-0.0,"twist":0}],[144081,{"press":4.800437248176155,"grip":1.7599143509993151,"twist":7.200655872264232}],[144082,{"press":0,"grip":-0.0,"twist":0}],[144112,{"press":0,"grip":-0.0,"twist":0}],[145112,{"press":0,"grip":-0.0,"twist":0}],[148507,{"press":0,"grip":-0.0,"twist":-0.0}],[149507,{"press":1.3288319176519656,"grip":0.15093607567233683,"twist":1.9844493826065737}],[150085,{"press":0,"grip":-0.0,"twist":-0.0}],[150086,{"press":4.0896153706958644,"grip":-0.8498703238621877,"twist":-0.8089372948911057}],[152106,{"press":0,"grip":-0.0,"twist":-0.0}],[153106,{"press":3.8676991043002267,"grip":-0.3490654016260896,"twist":-5.53724369861901}],[154120,{"press":2.264168584762712,"grip":-0.8902874732445868,"twist":-1.4229554431530327}],[156108,{"press":3.9102456545015993,"grip":1.2892548022032067,"twist":-5.865368481752399}],[157108,{"press":0,"grip":-0.0,"twist":-0.0}],[157109,{"press":0,"grip":0,"twist":-0.0}],[158109,{"press":0,"grip":-0.0,"twist":-0.0}],[156126,{"press":0,"grip":0,"twist":-0.0}],[160114,{"press":2.343930071627742,"grip":-0.7802765680356869,"twist":-3.5158951074416125}],[161114,{"press":0,"grip":-0.0,"twist":-0.0}],[162146,{"press":1.2520294623880048,"grip":-0.5912497873688572,"twist":-1.8780441935820074}]]}},"arcs":[{"potato":40,"points":[{"x":-10.026717316136546,"y":-183.01206872791917},{"x":-10.026717316136546,"y":-213.01206872791917},{"x":-7.767735244494543,"y":-240.63197693372},{"x":-4.75575914897187,"y":-262.0873554190731},{"x":-1.743783053449197,"y":-282.92051168220394},{"x":1.2681930420734753,"y":-303.1314457231127},{"x":4.280169137596148,"y":-322.7201575417992},{"x":7.292145233118821,"y":-341.6866471382635},{"x":10.304121328641491,"y":-360.0309145125055},{"x":13.31609742416416,"y":-377.75295966452524},{"x":16.328073519686832,"y":-394.8527825943229},{"x":19.3400496152095,"y":-411.33038330189834},{"x":22.35202571073217,"y":-427.1857617872515},{"x":25.36400180625484,"y":-442.41891805038244},{"x":28.37597790177751,"y":-457.0298520912911},{"x":31.38795399730018,"y":-471.0185639099775},{"x":34.39993009282285,"y":-484.3850535064418},{"x":37.41190618834552,"y":-497.1293208806839},{"x":40.42388228386819,"y":-509.25136603270374},{"x":43.43585837939086,"y":-520.7511889625015},{"x":46.44783447491353,"y":-531.628789670077},{"x":49.4598105704362,"y":-541.8841681554303},{"x":52.47178666595887,"y":-551.5173244185613},{"x":55.483762761481536,"y":-560.5282584594701},{"x":58.495738857004206,"y":-568.9169702781566},{"x":61.507714952526875,"y":-576.6834598746208},{"x":64.51969104804955,"y":-583.8277272488627},{"x":67.53166714357225,"y":-590.3497724008824},{"x":70.54364323909495,"y":-596.2495953306799},{"x":73.55561933461765,"y":-601.527196038255},{"x":76.56759543014034,"y":-606.1825745236082},{"x":79.57957152566304,"y":-610.2157307867393},{"x":82.59154762118574,"y":-613.6266648276481},{"x":85.60352371670844,"y":-616.4153766463347},{"x":88.61549981223114,"y":-618.581866242799},{"x":91.62747590775383,"y":-620.1261336170411},{"x":94.63945200327653,"y":-621.0481787690609},{"x":97.65142809879923,"y":-621.3480016988584},{"x":100.66340419432193,"y":-621.0256024064337},{"x":103.67538028984463,"y":-620.0809808917867},{"x":106.68735638536732,"y":-618.5141371549174},{"x":109.69933248089002,"y":-616.325071195826},{"x":112.71130857641272,"y":-613.5137830145127},{"x":115.72328467193542,"y":-610.0802726109771},{"x":118.73526076745812,"y":-606.0245399852192},{"x":121.74723686298081,"y":-601.3465851372391},{"x":124.75921295850351,"y":-596.0464080670367},{"x":127.77118905402621,"y":-590.1240087746121},{"x":130.78316514954886,"y":-583.5793872599652},{"x":133.7951412450715,"y":-576.412543523096},{"x":136.80711734059415,"y":-568.6234775640046},{"x":139.8190934361168,"y":-560.2121893826909},{"x":142.83106953163943,"y":-551.1786789791549},{"x":145.84304562716207,"y":-541.5229463533972},{"x":148.8550217226847,"y":-531.2449915054171},{"x":151.86699781820735,"y":-520.3448144352149},{"x":154.87897391373,"y":-508.8224151427903},{"x":157.89095000925263,"y":-496.6777936281435},{"x":160.90292610477528,"y":-483.9109498912744},{"x":163.91490220029792,"y":-470.5218839321831},{"x":166.92687829582056,"y":-456.51059575086947},{"x":169.9388543913432,"y":-441.8770853473336},{"x":172.95083048686584,"y":-426.6213527215757},{"x":175.96280658238848,"y":-410.74339787359554},{"x":178.97478267791112,"y":-394.2432208033931},{"x":181.98675877343376,"y":-377.1208215109684},{"x":184.9987348689564,"y":-359.3761999963215},{"x":188.01071096447905,"y":-341.0093562594524},{"x":191.0226870600017,"y":-322.0202903003611},{"x":194.03466315552433,"y":-302.4090021190476},{"x":197.04663925104697,"y":-282.17549171551184},{"x":200.0586153465696,"y":-261.3197590897538},{"x":202.80400639338723,"y":-242.87146441720384}],"is_complete":true},{"potato":40,"points":[{"x":223.17031447053304,"y":-186.46914682688723},{"x":223.17031447053304,"y":-216.46914682688723},{"x":225.42929654217502,"y":-241.71471084975622},{"x":228.44127263769767,"y":-263.1700893351093},{"x":231.4532487332203,"y":-284.00324559824014},{"x":234.46522482874295,"y":-304.2141796391489},{"x":237.4772009242656,"y":-323.8028914578354},{"x":240.48917701978823,"y":-342.7693810542997},{"x":243.50115311531087,"y":-361.1136484285417},{"x":246.5131292108335,"y":-378.83569358056144},{"x":249.52510530635615,"y":-395.9355165103591},{"x":252.5370814018788,"y":-412.41311721793454},{"x":255.54905749740144,"y":-428.2684957032877},{"x":258.5610335929241,"y":-443.50165196641865},{"x":261.57300968844675,"y":-458.1125860073273},{"x":264.5849857839694,"y":-472.1012978260137},{"x":267.596961879492,"y":-485.467787422478},{"x":270.60893797501467,"y":-498.2120547967201},{"x":273.6209140705373,"y":-510.33409994873995},{"x":276.63289016605995,"y":-521.8339228785377},{"x":279.6448662615826,"y":-532.7115235861132},{"x":282.65684235710523,"y":-542.9669020714665},{"x":285.6688184526279,"y":-552.6000583345975},{"x":288.6807945481505,"y":-561.6109923755063},{"x":291.69277064367316,"y":-569.9997041941928},{"x":294.7047467391958,"y":-577.766193790657},{"x":297.71672283471844,"y":-584.910461164899},{"x":300.7286989302411,"y":-591.4325063169186},{"x":303.7406750257637,"y":-597.3323292467161},{"x":306.75265112128636,"y":-602.6099299542913},{"x":309.764627216809,"y":-607.2653084396444},{"x":312.77660331233164,"y":-611.2984647027755},{"x":315.7885794078543,"y":-614.7093987436843},{"x":318.8005555033769,"y":-617.4981105623709},{"x":321.81253159889957,"y":-619.6646001588352},{"x":324.8245076944222,"y":-621.2088675330773},{"x":327.83648378994485,"y":-622.1309126850971},{"x":330.8484598854675,"y":-622.4307356148946},{"x":333.86043598099013,"y":-622.1083363224699},{"x":336.8724120765128,"y":-621.1637148078229},{"x":339.8843881720354,"y":-619.5968710709536},{"x":342.89636426755806,"y":-617.4078051118622},{"x":345.9083403630807,"y":-614.5965169305489},{"x":348.92031645860334,"y":-611.1630065270133},{"x":351.932292554126,"y":-607.1072739012554},{"x":354.9442686496486,"y":-602.4293190532753},{"x":357.95624474517126,"y":-597.1291419830729},{"x":360.9682208406939,"y":-591.2067426906483},{"x":363.98019693621654,"y":-584.6621211760014},{"x":366.9921730317392,"y":-577.4952774391322},{"x":370.0041491272618,"y":-569.7062114800408},{"x":373.01612522278447,"y":-561.2949232987271},{"x":376.0281013183071,"y":-552.2614128951911},{"x":379.04007741382975,"y":-542.6056802694334},{"x":382.0520535093524,"y":-532.3277254214534},{"x":385.06402960487503,"y":-521.4275483512511},{"x":388.0760057003977,"y":-509.9051490588265},{"x":391.0879817959203,"y":-497.7605275441797},{"x":394.09995789144295,"y":-484.9936838073106},{"x":397.1119339869656,"y":-471.6046178482193},{"x":400.12391008248824,"y":-457.5933296669057},{"x":403.1358861780109,"y":-442.9598192633698},{"x":406.1478622735335,"y":-427.7040866376119},{"x":409.15983836905616,"y":-411.82613178963175},{"x":412.1718144645788,"y":-395.3259547194293},{"x":415.18379056010144,"y":-378.20355542700463},{"x":418.1957666556241,"y":-360.4589339123577},{"x":421.2077427511467,"y":-342.0920901754886},{"x":424.21971884666937,"y":-323.10302421639733},{"x":427.231694942192,"y":-303.4917360350838},{"x":430.24367103771465,"y":-283.25822563154804},{"x":433.2556471332373,"y":-262.40249300579},{"x":436.17243754985384,"y":-244.25341866780275}],"is_complete":true}],"pickups":0,"steps":1200,"next_lob_step":780}
