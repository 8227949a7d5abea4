<svg xmlns="http://www.w3.org/2000/svg" width="1572" height="1850" viewBox="0 0 1572 1850">
<title>Harbor Pullover: size grading chart</title>
<style>
text { font: 13px Helvetica, Arial, "Liberation Sans", sans-serif; fill: #2b2a33; }
.paper { fill: #fffdf8; }
.title { font: bold 30px Georgia, "Liberation Serif", serif; }
.heading { font: bold 21px Georgia, "Liberation Serif", serif; }
.end { text-anchor: end; }
.middle { text-anchor: middle; }
.strong { font-weight: bold; }
.small { font-size: 11.5px; }
text.quiet { fill: #6d6a73; }
.rule { stroke: #2b2a33; }
.grid { stroke: #e6e0d4; }
.stripe { fill: #f7f3ea; }
.band { fill: #b9dfc6; stroke: #7fb896; stroke-width: 0.8; }
.link { stroke: #98949c; stroke-width: 1.5; }
.body { fill: #fffdf8; stroke: #55525c; stroke-width: 1.6; }
.good { fill: #1d4a38; }
.bad { fill: #c62831; }
.proposed { fill: none; stroke: #2a5bd0; stroke-width: 1.6; }
.changed { fill: #2a5bd0; }
.even { fill: #c9c4bb; }
.uneven { fill: #ee9422; }
.warning { fill: #b05e00; }
.intended { stroke: #2b2a33; stroke-width: 1.2; }
.nearest { stroke: #c62831; stroke-width: 1.5; stroke-dasharray: 3 2; }
.covered { fill: #7fb896; }
.gap { fill: #c62831; }
</style>
<rect class="paper" width="1572" height="1850"/>
<text class="title" x="36" y="58.5">Harbor Pullover</text>
<text class="quiet" x="36" y="88.5">Size grading chart. Measurements are in inches.</text>
<circle class="key body" cx="48" cy="118" r="4.5"/>
<text class="key" x="68" y="122.5">Body</text>
<rect class="key band" x="326" y="110" width="24" height="16"/>
<text class="key" x="358" y="122.5">Target band: body + ease</text>
<circle class="key good" cx="628" cy="118" r="4.5"/>
<text class="key" x="648" y="122.5">Finished as written, fits</text>
<circle class="key bad" cx="918" cy="118" r="4.5"/>
<text class="key" x="938" y="122.5">Finished as written, misses</text>
<path class="key proposed" d="M1208 108.5l9.5 9.5 -9.5 9.5 -9.5 -9.5z"/>
<text class="key" x="1228" y="122.5">Proposed</text>
<rect class="key even" x="36" y="139" width="24" height="10"/>
<text class="key" x="68" y="148.5">Jump from the size before</text>
<line class="key intended" x1="338" y1="136" x2="338" y2="152"/>
<text class="key" x="358" y="148.5">Jump between the target bands</text>
<rect class="key uneven" x="616" y="139" width="24" height="10"/>
<text class="key" x="648" y="148.5">Uneven jump</text>
<line class="key nearest" x1="918" y1="136" x2="918" y2="152"/>
<text class="key" x="938" y="148.5">Nearest counts, where none fits</text>
<rect class="key covered" x="1196" y="140" width="24" height="8"/>
<rect class="key gap" x="1211" y="136" width="9" height="16"/>
<text class="key" x="1228" y="148.5">Bodies covered, and uncovered</text>
<text class="heading" x="36" y="198.5">Chest</text>
<text class="quiet" x="120" y="198.5">5 sts per inch; multiple of 8 + 2, so steps of 1.60 in; 2 to 5.5 in of ease</text>
<rect class="stripe" x="36" y="279" width="1500" height="28"/>
<rect class="stripe" x="36" y="335" width="1500" height="28"/>
<rect class="stripe" x="36" y="391" width="1500" height="45"/>
<rect class="stripe" x="36" y="464" width="1500" height="28"/>
<rect class="stripe" x="36" y="520" width="1500" height="28"/>
<rect class="stripe" x="36" y="576" width="1500" height="28"/>
<line class="grid" x1="139.2" y1="234" x2="139.2" y2="604"/>
<text class="small quiet middle" x="139.2" y="227.5">30</text>
<line class="grid" x1="222.6" y1="234" x2="222.6" y2="604"/>
<text class="small quiet middle" x="222.6" y="227.5">35</text>
<line class="grid" x1="305.9" y1="234" x2="305.9" y2="604"/>
<text class="small quiet middle" x="305.9" y="227.5">40</text>
<line class="grid" x1="389.2" y1="234" x2="389.2" y2="604"/>
<text class="small quiet middle" x="389.2" y="227.5">45</text>
<line class="grid" x1="472.5" y1="234" x2="472.5" y2="604"/>
<text class="small quiet middle" x="472.5" y="227.5">50</text>
<line class="grid" x1="555.8" y1="234" x2="555.8" y2="604"/>
<text class="small quiet middle" x="555.8" y="227.5">55</text>
<line class="grid" x1="639.1" y1="234" x2="639.1" y2="604"/>
<text class="small quiet middle" x="639.1" y="227.5">60</text>
<line class="grid" x1="722.4" y1="234" x2="722.4" y2="604"/>
<text class="small quiet middle" x="722.4" y="227.5">65</text>
<text class="small quiet" x="42" y="227.5">Size</text>
<line class="rule" x1="36" y1="234" x2="1536" y2="234"/>
<line class="rule" x1="36" y1="604" x2="1536" y2="604"/>
<text class="small quiet end" x="854" y="227.5">Body</text>
<text class="strong" x="892" y="205.5">As written</text>
<text class="strong changed" x="1222" y="205.5">Proposed</text>
<text class="small quiet end" x="916" y="227.5">Sts</text>
<text class="small quiet end" x="970" y="227.5">Inches</text>
<text class="small quiet" x="984" y="227.5">Fit</text>
<text class="small quiet end" x="1120" y="227.5">Jump</text>
<text class="small quiet end" x="1246" y="227.5">Sts</text>
<text class="small quiet end" x="1300" y="227.5">Inches</text>
<text class="small quiet" x="1314" y="227.5">Fit</text>
<text class="small quiet end" x="1450" y="227.5">Jump</text>
<text class="strong" x="42" y="252.5">XXS</text>
<rect class="band" x="172.6" y="238" width="58.3" height="20"/>
<line class="link" x1="139.2" y1="248" x2="205.9" y2="248"/>
<circle class="body" cx="139.2" cy="248" r="4.5"/>
<circle class="good" cx="205.9" cy="248" r="4.5"/>
<path class="proposed" d="M179.2 238.5l9.5 9.5 -9.5 9.5 -9.5 -9.5z"/>
<text class="quiet end" x="854" y="252.5">30.00</text>
<text class="end" x="916" y="252.5">170</text>
<text class="end" x="970" y="252.5">34.00</text>
<text class="quiet" x="984" y="252.5">fits</text>
<text class="strong changed end" x="1246" y="252.5">162</text>
<text class="end" x="1300" y="252.5">32.40</text>
<text class="quiet" x="1314" y="252.5">fits</text>
<text class="small quiet" x="892" y="269.5">170 fits, but 162 suits the other sizes better.</text>
<text class="strong" x="42" y="297.5">XS</text>
<rect class="band" x="222.6" y="283" width="58.3" height="20"/>
<line class="link" x1="189.2" y1="293" x2="232.6" y2="293"/>
<circle class="body" cx="189.2" cy="293" r="4.5"/>
<circle class="good" cx="232.6" cy="293" r="4.5"/>
<path class="proposed" d="M232.6 283.5l9.5 9.5 -9.5 9.5 -9.5 -9.5z"/>
<text class="quiet end" x="854" y="297.5">33.00</text>
<text class="end" x="916" y="297.5">178</text>
<text class="end" x="970" y="297.5">35.60</text>
<text class="quiet" x="984" y="297.5">fits</text>
<text class="strong warning end" x="1120" y="297.5">+1.60</text>
<rect class="uneven" x="1128" y="288" width="14.5" height="10"/>
<line class="intended" x1="1155.2" y1="285" x2="1155.2" y2="301"/>
<text class="end" x="1246" y="297.5">178</text>
<text class="end" x="1300" y="297.5">35.60</text>
<text class="quiet" x="1314" y="297.5">fits</text>
<text class="end" x="1450" y="297.5">+3.20</text>
<rect class="even" x="1458" y="288" width="29" height="10"/>
<line class="intended" x1="1485.2" y1="285" x2="1485.2" y2="301"/>
<text class="strong" x="42" y="325.5">S</text>
<rect class="band" x="272.5" y="311" width="58.3" height="20"/>
<line class="link" x1="239.2" y1="321" x2="285.9" y2="321"/>
<circle class="body" cx="239.2" cy="321" r="4.5"/>
<circle class="good" cx="285.9" cy="321" r="4.5"/>
<path class="proposed" d="M285.9 311.5l9.5 9.5 -9.5 9.5 -9.5 -9.5z"/>
<text class="quiet end" x="854" y="325.5">36.00</text>
<text class="end" x="916" y="325.5">194</text>
<text class="end" x="970" y="325.5">38.80</text>
<text class="quiet" x="984" y="325.5">fits</text>
<text class="end" x="1120" y="325.5">+3.20</text>
<rect class="even" x="1128" y="316" width="29" height="10"/>
<line class="intended" x1="1155.2" y1="313" x2="1155.2" y2="329"/>
<text class="end" x="1246" y="325.5">194</text>
<text class="end" x="1300" y="325.5">38.80</text>
<text class="quiet" x="1314" y="325.5">fits</text>
<text class="end" x="1450" y="325.5">+3.20</text>
<rect class="even" x="1458" y="316" width="29" height="10"/>
<line class="intended" x1="1485.2" y1="313" x2="1485.2" y2="329"/>
<text class="strong" x="42" y="353.5">M</text>
<rect class="band" x="322.5" y="339" width="58.3" height="20"/>
<line class="link" x1="289.2" y1="349" x2="339.2" y2="349"/>
<circle class="body" cx="289.2" cy="349" r="4.5"/>
<circle class="good" cx="339.2" cy="349" r="4.5"/>
<path class="proposed" d="M339.2 339.5l9.5 9.5 -9.5 9.5 -9.5 -9.5z"/>
<text class="quiet end" x="854" y="353.5">39.00</text>
<text class="end" x="916" y="353.5">210</text>
<text class="end" x="970" y="353.5">42.00</text>
<text class="quiet" x="984" y="353.5">fits</text>
<text class="end" x="1120" y="353.5">+3.20</text>
<rect class="even" x="1128" y="344" width="29" height="10"/>
<line class="intended" x1="1155.2" y1="341" x2="1155.2" y2="357"/>
<text class="end" x="1246" y="353.5">210</text>
<text class="end" x="1300" y="353.5">42.00</text>
<text class="quiet" x="1314" y="353.5">fits</text>
<text class="end" x="1450" y="353.5">+3.20</text>
<rect class="even" x="1458" y="344" width="29" height="10"/>
<line class="intended" x1="1485.2" y1="341" x2="1485.2" y2="357"/>
<text class="strong" x="42" y="381.5">L</text>
<rect class="band" x="372.5" y="367" width="58.3" height="20"/>
<line class="link" x1="339.2" y1="377" x2="392.5" y2="377"/>
<circle class="body" cx="339.2" cy="377" r="4.5"/>
<circle class="good" cx="392.5" cy="377" r="4.5"/>
<path class="proposed" d="M392.5 367.5l9.5 9.5 -9.5 9.5 -9.5 -9.5z"/>
<text class="quiet end" x="854" y="381.5">42.00</text>
<text class="end" x="916" y="381.5">226</text>
<text class="end" x="970" y="381.5">45.20</text>
<text class="quiet" x="984" y="381.5">fits</text>
<text class="end" x="1120" y="381.5">+3.20</text>
<rect class="even" x="1128" y="372" width="29" height="10"/>
<line class="intended" x1="1155.2" y1="369" x2="1155.2" y2="385"/>
<text class="end" x="1246" y="381.5">226</text>
<text class="end" x="1300" y="381.5">45.20</text>
<text class="quiet" x="1314" y="381.5">fits</text>
<text class="end" x="1450" y="381.5">+3.20</text>
<rect class="even" x="1458" y="372" width="29" height="10"/>
<line class="intended" x1="1485.2" y1="369" x2="1485.2" y2="385"/>
<text class="strong" x="42" y="409.5">XL</text>
<rect class="band" x="422.5" y="395" width="58.3" height="20"/>
<line class="link" x1="389.2" y1="405" x2="472.5" y2="405"/>
<circle class="body" cx="389.2" cy="405" r="4.5"/>
<circle class="good" cx="472.5" cy="405" r="4.5"/>
<path class="proposed" d="M445.8 395.5l9.5 9.5 -9.5 9.5 -9.5 -9.5z"/>
<text class="quiet end" x="854" y="409.5">45.00</text>
<text class="end" x="916" y="409.5">250</text>
<text class="end" x="970" y="409.5">50.00</text>
<text class="quiet" x="984" y="409.5">fits</text>
<text class="strong warning end" x="1120" y="409.5">+4.80</text>
<rect class="uneven" x="1128" y="400" width="43.5" height="10"/>
<line class="intended" x1="1155.2" y1="397" x2="1155.2" y2="413"/>
<text class="strong changed end" x="1246" y="409.5">242</text>
<text class="end" x="1300" y="409.5">48.40</text>
<text class="quiet" x="1314" y="409.5">fits</text>
<text class="end" x="1450" y="409.5">+3.20</text>
<rect class="even" x="1458" y="400" width="29" height="10"/>
<line class="intended" x1="1485.2" y1="397" x2="1485.2" y2="413"/>
<text class="small quiet" x="892" y="426.5">250 fits, but 242 suits the other sizes better.</text>
<text class="strong" x="42" y="454.5">2X</text>
<rect class="band" x="472.5" y="440" width="58.3" height="20"/>
<line class="link" x1="439.2" y1="450" x2="499.2" y2="450"/>
<circle class="body" cx="439.2" cy="450" r="4.5"/>
<circle class="good" cx="499.2" cy="450" r="4.5"/>
<path class="proposed" d="M499.2 440.5l9.5 9.5 -9.5 9.5 -9.5 -9.5z"/>
<text class="quiet end" x="854" y="454.5">48.00</text>
<text class="end" x="916" y="454.5">258</text>
<text class="end" x="970" y="454.5">51.60</text>
<text class="quiet" x="984" y="454.5">fits</text>
<text class="strong warning end" x="1120" y="454.5">+1.60</text>
<rect class="uneven" x="1128" y="445" width="14.5" height="10"/>
<line class="intended" x1="1155.2" y1="442" x2="1155.2" y2="458"/>
<text class="end" x="1246" y="454.5">258</text>
<text class="end" x="1300" y="454.5">51.60</text>
<text class="quiet" x="1314" y="454.5">fits</text>
<text class="end" x="1450" y="454.5">+3.20</text>
<rect class="even" x="1458" y="445" width="29" height="10"/>
<line class="intended" x1="1485.2" y1="442" x2="1485.2" y2="458"/>
<text class="strong" x="42" y="482.5">3X</text>
<rect class="band" x="522.5" y="468" width="58.3" height="20"/>
<line class="link" x1="489.2" y1="478" x2="552.5" y2="478"/>
<circle class="body" cx="489.2" cy="478" r="4.5"/>
<circle class="good" cx="552.5" cy="478" r="4.5"/>
<path class="proposed" d="M552.5 468.5l9.5 9.5 -9.5 9.5 -9.5 -9.5z"/>
<text class="quiet end" x="854" y="482.5">51.00</text>
<text class="end" x="916" y="482.5">274</text>
<text class="end" x="970" y="482.5">54.80</text>
<text class="quiet" x="984" y="482.5">fits</text>
<text class="end" x="1120" y="482.5">+3.20</text>
<rect class="even" x="1128" y="473" width="29" height="10"/>
<line class="intended" x1="1155.2" y1="470" x2="1155.2" y2="486"/>
<text class="end" x="1246" y="482.5">274</text>
<text class="end" x="1300" y="482.5">54.80</text>
<text class="quiet" x="1314" y="482.5">fits</text>
<text class="end" x="1450" y="482.5">+3.20</text>
<rect class="even" x="1458" y="473" width="29" height="10"/>
<line class="intended" x1="1485.2" y1="470" x2="1485.2" y2="486"/>
<text class="strong bad" x="42" y="510.5">4X</text>
<rect class="band" x="572.5" y="496" width="58.3" height="20"/>
<line class="link" x1="539.1" y1="506" x2="552.5" y2="506"/>
<circle class="body" cx="539.1" cy="506" r="4.5"/>
<circle class="bad" cx="552.5" cy="506" r="4.5"/>
<path class="proposed" d="M605.8 496.5l9.5 9.5 -9.5 9.5 -9.5 -9.5z"/>
<text class="quiet end" x="854" y="510.5">54.00</text>
<text class="end" x="916" y="510.5">274</text>
<text class="end" x="970" y="510.5">54.80</text>
<text class="strong bad" x="984" y="510.5">1.20 tight</text>
<text class="strong warning end" x="1120" y="510.5">+0.00</text>
<rect class="uneven" x="1127.3" y="501" width="1.5" height="10"/>
<line class="intended" x1="1155.2" y1="498" x2="1155.2" y2="514"/>
<text class="strong changed end" x="1246" y="510.5">290</text>
<text class="end" x="1300" y="510.5">58.00</text>
<text class="quiet" x="1314" y="510.5">fits</text>
<text class="end" x="1450" y="510.5">+3.20</text>
<rect class="even" x="1458" y="501" width="29" height="10"/>
<line class="intended" x1="1485.2" y1="498" x2="1485.2" y2="514"/>
<text class="strong" x="42" y="538.5">5X</text>
<rect class="band" x="622.5" y="524" width="58.3" height="20"/>
<line class="link" x1="589.1" y1="534" x2="659.1" y2="534"/>
<circle class="body" cx="589.1" cy="534" r="4.5"/>
<circle class="good" cx="659.1" cy="534" r="4.5"/>
<path class="proposed" d="M659.1 524.5l9.5 9.5 -9.5 9.5 -9.5 -9.5z"/>
<text class="quiet end" x="854" y="538.5">57.00</text>
<text class="end" x="916" y="538.5">306</text>
<text class="end" x="970" y="538.5">61.20</text>
<text class="quiet" x="984" y="538.5">fits</text>
<text class="strong warning end" x="1120" y="538.5">+6.40</text>
<rect class="uneven" x="1128" y="529" width="58" height="10"/>
<line class="intended" x1="1155.2" y1="526" x2="1155.2" y2="542"/>
<text class="end" x="1246" y="538.5">306</text>
<text class="end" x="1300" y="538.5">61.20</text>
<text class="quiet" x="1314" y="538.5">fits</text>
<text class="end" x="1450" y="538.5">+3.20</text>
<rect class="even" x="1458" y="529" width="29" height="10"/>
<line class="intended" x1="1485.2" y1="526" x2="1485.2" y2="542"/>
<text class="strong" x="42" y="566.5">6X</text>
<rect class="band" x="672.4" y="552" width="58.3" height="20"/>
<line class="link" x1="639.1" y1="562" x2="712.4" y2="562"/>
<circle class="body" cx="639.1" cy="562" r="4.5"/>
<circle class="good" cx="712.4" cy="562" r="4.5"/>
<path class="proposed" d="M712.4 552.5l9.5 9.5 -9.5 9.5 -9.5 -9.5z"/>
<text class="quiet end" x="854" y="566.5">60.00</text>
<text class="end" x="916" y="566.5">322</text>
<text class="end" x="970" y="566.5">64.40</text>
<text class="quiet" x="984" y="566.5">fits</text>
<text class="end" x="1120" y="566.5">+3.20</text>
<rect class="even" x="1128" y="557" width="29" height="10"/>
<line class="intended" x1="1155.2" y1="554" x2="1155.2" y2="570"/>
<text class="end" x="1246" y="566.5">322</text>
<text class="end" x="1300" y="566.5">64.40</text>
<text class="quiet" x="1314" y="566.5">fits</text>
<text class="end" x="1450" y="566.5">+3.20</text>
<rect class="even" x="1458" y="557" width="29" height="10"/>
<line class="intended" x1="1485.2" y1="554" x2="1485.2" y2="570"/>
<text class="strong" x="42" y="594.5">7X</text>
<rect class="band" x="722.4" y="580" width="58.3" height="20"/>
<line class="link" x1="689.1" y1="590" x2="765.8" y2="590"/>
<circle class="body" cx="689.1" cy="590" r="4.5"/>
<circle class="good" cx="765.8" cy="590" r="4.5"/>
<path class="proposed" d="M765.8 580.5l9.5 9.5 -9.5 9.5 -9.5 -9.5z"/>
<text class="quiet end" x="854" y="594.5">63.00</text>
<text class="end" x="916" y="594.5">338</text>
<text class="end" x="970" y="594.5">67.60</text>
<text class="quiet" x="984" y="594.5">fits</text>
<text class="end" x="1120" y="594.5">+3.20</text>
<rect class="even" x="1128" y="585" width="29" height="10"/>
<line class="intended" x1="1155.2" y1="582" x2="1155.2" y2="598"/>
<text class="end" x="1246" y="594.5">338</text>
<text class="end" x="1300" y="594.5">67.60</text>
<text class="quiet" x="1314" y="594.5">fits</text>
<text class="end" x="1450" y="594.5">+3.20</text>
<rect class="even" x="1458" y="585" width="29" height="10"/>
<line class="intended" x1="1485.2" y1="582" x2="1485.2" y2="598"/>
<text class="small quiet" x="42" y="626.5">As written</text>
<rect class="covered" x="139.2" y="618" width="549.9" height="8"/>
<rect class="gap" x="359.2" y="614" width="21.7" height="16"/>
<rect class="gap" x="519.2" y="614" width="48.3" height="16"/>
<text class="small quiet" x="42" y="648.5">Proposed</text>
<rect class="covered" x="139.2" y="640" width="549.9" height="8"/>
<text class="small strong" x="892" y="626.5">11 of 12 fit, 5 uneven jumps, 2 gaps (4.20 in)</text>
<text class="small strong changed" x="1222" y="626.5">12 of 12 fit, 0 uneven jumps, no gaps</text>
<text class="quiet" x="42" y="676.5">Uncovered bodies, as written</text>
<text class="summary" x="226" y="676.5">43.20–44.50, 52.80–55.70</text>
<text class="quiet" x="42" y="696.5">Uncovered bodies, proposed</text>
<text class="summary" x="226" y="696.5">none</text>
<text class="quiet" x="42" y="716.5">Proposed counts</text>
<text class="summary strong changed" x="226" y="716.5">162 (178, 194, 210, 226, 242, 258, 274, 290, 306, 322, 338)</text>
<text class="heading" x="36" y="766.5">Arm</text>
<text class="quiet" x="120" y="766.5">5 sts per inch; multiple of 6, so steps of 1.20 in; 1.5 to 2.5 in of ease</text>
<rect class="stripe" x="36" y="830" width="1500" height="28"/>
<rect class="stripe" x="36" y="886" width="1500" height="45"/>
<rect class="stripe" x="36" y="959" width="1500" height="28"/>
<rect class="stripe" x="36" y="1015" width="1500" height="28"/>
<rect class="stripe" x="36" y="1071" width="1500" height="28"/>
<rect class="stripe" x="36" y="1127" width="1500" height="28"/>
<line class="grid" x1="161.8" y1="802" x2="161.8" y2="1155"/>
<text class="small quiet middle" x="161.8" y="795.5">10</text>
<line class="grid" x1="251.8" y1="802" x2="251.8" y2="1155"/>
<text class="small quiet middle" x="251.8" y="795.5">12</text>
<line class="grid" x1="341.8" y1="802" x2="341.8" y2="1155"/>
<text class="small quiet middle" x="341.8" y="795.5">14</text>
<line class="grid" x1="431.9" y1="802" x2="431.9" y2="1155"/>
<text class="small quiet middle" x="431.9" y="795.5">16</text>
<line class="grid" x1="521.9" y1="802" x2="521.9" y2="1155"/>
<text class="small quiet middle" x="521.9" y="795.5">18</text>
<line class="grid" x1="611.9" y1="802" x2="611.9" y2="1155"/>
<text class="small quiet middle" x="611.9" y="795.5">20</text>
<line class="grid" x1="702" y1="802" x2="702" y2="1155"/>
<text class="small quiet middle" x="702" y="795.5">22</text>
<line class="grid" x1="792" y1="802" x2="792" y2="1155"/>
<text class="small quiet middle" x="792" y="795.5">24</text>
<text class="small quiet" x="42" y="795.5">Size</text>
<line class="rule" x1="36" y1="802" x2="1536" y2="802"/>
<line class="rule" x1="36" y1="1155" x2="1536" y2="1155"/>
<text class="small quiet end" x="854" y="795.5">Body</text>
<text class="strong" x="892" y="773.5">As written</text>
<text class="strong changed" x="1222" y="773.5">Proposed</text>
<text class="small quiet end" x="916" y="795.5">Sts</text>
<text class="small quiet end" x="970" y="795.5">Inches</text>
<text class="small quiet" x="984" y="795.5">Fit</text>
<text class="small quiet end" x="1120" y="795.5">Jump</text>
<text class="small quiet end" x="1246" y="795.5">Sts</text>
<text class="small quiet end" x="1300" y="795.5">Inches</text>
<text class="small quiet" x="1314" y="795.5">Fit</text>
<text class="small quiet end" x="1450" y="795.5">Jump</text>
<text class="strong bad" x="42" y="820.5">XXS</text>
<rect class="band" x="206.8" y="806" width="45" height="20"/>
<line class="link" x1="139.2" y1="816" x2="197.8" y2="816"/>
<circle class="body" cx="139.2" cy="816" r="4.5"/>
<circle class="bad" cx="197.8" cy="816" r="4.5"/>
<path class="proposed" d="M251.8 806.5l9.5 9.5 -9.5 9.5 -9.5 -9.5z"/>
<text class="quiet end" x="854" y="820.5">9.50</text>
<text class="end" x="916" y="820.5">54</text>
<text class="end" x="970" y="820.5">10.80</text>
<text class="strong bad" x="984" y="820.5">0.20 tight</text>
<text class="strong changed end" x="1246" y="820.5">60</text>
<text class="end" x="1300" y="820.5">12.00</text>
<text class="quiet" x="1314" y="820.5">fits</text>
<text class="strong" x="42" y="848.5">XS</text>
<rect class="band" x="240.5" y="834" width="45" height="20"/>
<line class="link" x1="173" y1="844" x2="251.8" y2="844"/>
<circle class="body" cx="173" cy="844" r="4.5"/>
<circle class="good" cx="251.8" cy="844" r="4.5"/>
<path class="proposed" d="M251.8 834.5l9.5 9.5 -9.5 9.5 -9.5 -9.5z"/>
<text class="quiet end" x="854" y="848.5">10.25</text>
<text class="end" x="916" y="848.5">60</text>
<text class="end" x="970" y="848.5">12.00</text>
<text class="quiet" x="984" y="848.5">fits</text>
<text class="end" x="1120" y="848.5">+1.20</text>
<rect class="even" x="1128" y="839" width="29" height="10"/>
<line class="intended" x1="1146.1" y1="836" x2="1146.1" y2="852"/>
<text class="end" x="1246" y="848.5">60</text>
<text class="end" x="1300" y="848.5">12.00</text>
<text class="quiet" x="1314" y="848.5">fits</text>
<text class="strong warning end" x="1450" y="848.5">+0.00</text>
<rect class="uneven" x="1457.3" y="839" width="1.5" height="10"/>
<line class="intended" x1="1476.1" y1="836" x2="1476.1" y2="852"/>
<text class="strong" x="42" y="876.5">S</text>
<rect class="band" x="274.3" y="862" width="45" height="20"/>
<line class="link" x1="206.8" y1="872" x2="305.8" y2="872"/>
<circle class="body" cx="206.8" cy="872" r="4.5"/>
<circle class="good" cx="305.8" cy="872" r="4.5"/>
<path class="proposed" d="M305.8 862.5l9.5 9.5 -9.5 9.5 -9.5 -9.5z"/>
<text class="quiet end" x="854" y="876.5">11.00</text>
<text class="end" x="916" y="876.5">66</text>
<text class="end" x="970" y="876.5">13.20</text>
<text class="quiet" x="984" y="876.5">fits</text>
<text class="end" x="1120" y="876.5">+1.20</text>
<rect class="even" x="1128" y="867" width="29" height="10"/>
<line class="intended" x1="1146.1" y1="864" x2="1146.1" y2="880"/>
<text class="end" x="1246" y="876.5">66</text>
<text class="end" x="1300" y="876.5">13.20</text>
<text class="quiet" x="1314" y="876.5">fits</text>
<text class="end" x="1450" y="876.5">+1.20</text>
<rect class="even" x="1458" y="867" width="29" height="10"/>
<line class="intended" x1="1476.1" y1="864" x2="1476.1" y2="880"/>
<text class="strong bad" x="42" y="904.5">M</text>
<rect class="band" x="308.1" y="890" width="45" height="20"/>
<line class="nearest" x1="305.8" y1="889" x2="305.8" y2="924"/>
<text class="small strong bad end" x="300.8" y="922.5">66 sts</text>
<line class="nearest" x1="359.8" y1="889" x2="359.8" y2="924"/>
<text class="small strong bad" x="364.8" y="922.5">72 sts</text>
<line class="link" x1="240.5" y1="900" x2="305.8" y2="900"/>
<circle class="body" cx="240.5" cy="900" r="4.5"/>
<circle class="bad" cx="305.8" cy="900" r="4.5"/>
<path class="proposed" d="M305.8 890.5l9.5 9.5 -9.5 9.5 -9.5 -9.5z"/>
<text class="quiet end" x="854" y="904.5">11.75</text>
<text class="end" x="916" y="904.5">66</text>
<text class="end" x="970" y="904.5">13.20</text>
<text class="strong bad" x="984" y="904.5">0.05 tight</text>
<text class="strong warning end" x="1120" y="904.5">+0.00</text>
<rect class="uneven" x="1127.3" y="895" width="1.5" height="10"/>
<line class="intended" x1="1146.1" y1="892" x2="1146.1" y2="908"/>
<text class="end" x="1246" y="904.5">66</text>
<text class="end" x="1300" y="904.5">13.20</text>
<text class="strong bad" x="1314" y="904.5">0.05 tight</text>
<text class="strong warning end" x="1450" y="904.5">+0.00</text>
<rect class="uneven" x="1457.3" y="895" width="1.5" height="10"/>
<line class="intended" x1="1476.1" y1="892" x2="1476.1" y2="908"/>
<text class="small strong bad" x="892" y="921.5">No count fits: nearest 66 (13.20) and 72 (14.40).</text>
<text class="strong" x="42" y="949.5">L</text>
<rect class="band" x="353.1" y="935" width="45" height="20"/>
<line class="link" x1="285.6" y1="945" x2="359.8" y2="945"/>
<circle class="body" cx="285.6" cy="945" r="4.5"/>
<circle class="good" cx="359.8" cy="945" r="4.5"/>
<path class="proposed" d="M359.8 935.5l9.5 9.5 -9.5 9.5 -9.5 -9.5z"/>
<text class="quiet end" x="854" y="949.5">12.75</text>
<text class="end" x="916" y="949.5">72</text>
<text class="end" x="970" y="949.5">14.40</text>
<text class="quiet" x="984" y="949.5">fits</text>
<text class="end" x="1120" y="949.5">+1.20</text>
<rect class="even" x="1128" y="940" width="29" height="10"/>
<line class="intended" x1="1152.2" y1="937" x2="1152.2" y2="953"/>
<text class="end" x="1246" y="949.5">72</text>
<text class="end" x="1300" y="949.5">14.40</text>
<text class="quiet" x="1314" y="949.5">fits</text>
<text class="end" x="1450" y="949.5">+1.20</text>
<rect class="even" x="1458" y="940" width="29" height="10"/>
<line class="intended" x1="1482.2" y1="937" x2="1482.2" y2="953"/>
<text class="strong bad" x="42" y="977.5">XL</text>
<rect class="band" x="398.1" y="963" width="45" height="20"/>
<line class="link" x1="330.6" y1="973" x2="467.9" y2="973"/>
<circle class="body" cx="330.6" cy="973" r="4.5"/>
<circle class="bad" cx="467.9" cy="973" r="4.5"/>
<path class="proposed" d="M413.9 963.5l9.5 9.5 -9.5 9.5 -9.5 -9.5z"/>
<text class="quiet end" x="854" y="977.5">13.75</text>
<text class="end" x="916" y="977.5">84</text>
<text class="end" x="970" y="977.5">16.80</text>
<text class="strong bad" x="984" y="977.5">0.55 loose</text>
<text class="strong warning end" x="1120" y="977.5">+2.40</text>
<rect class="uneven" x="1128" y="968" width="58" height="10"/>
<line class="intended" x1="1152.2" y1="965" x2="1152.2" y2="981"/>
<text class="strong changed end" x="1246" y="977.5">78</text>
<text class="end" x="1300" y="977.5">15.60</text>
<text class="quiet" x="1314" y="977.5">fits</text>
<text class="end" x="1450" y="977.5">+1.20</text>
<rect class="even" x="1458" y="968" width="29" height="10"/>
<line class="intended" x1="1482.2" y1="965" x2="1482.2" y2="981"/>
<text class="strong" x="42" y="1005.5">2X</text>
<rect class="band" x="454.4" y="991" width="45" height="20"/>
<line class="link" x1="386.8" y1="1001" x2="467.9" y2="1001"/>
<circle class="body" cx="386.8" cy="1001" r="4.5"/>
<circle class="good" cx="467.9" cy="1001" r="4.5"/>
<path class="proposed" d="M467.9 991.5l9.5 9.5 -9.5 9.5 -9.5 -9.5z"/>
<text class="quiet end" x="854" y="1005.5">15.00</text>
<text class="end" x="916" y="1005.5">84</text>
<text class="end" x="970" y="1005.5">16.80</text>
<text class="quiet" x="984" y="1005.5">fits</text>
<text class="strong warning end" x="1120" y="1005.5">+0.00</text>
<rect class="uneven" x="1127.3" y="996" width="1.5" height="10"/>
<line class="intended" x1="1158.2" y1="993" x2="1158.2" y2="1009"/>
<text class="end" x="1246" y="1005.5">84</text>
<text class="end" x="1300" y="1005.5">16.80</text>
<text class="quiet" x="1314" y="1005.5">fits</text>
<text class="end" x="1450" y="1005.5">+1.20</text>
<rect class="even" x="1458" y="996" width="29" height="10"/>
<line class="intended" x1="1488.2" y1="993" x2="1488.2" y2="1009"/>
<text class="strong" x="42" y="1033.5">3X</text>
<rect class="band" x="510.6" y="1019" width="45" height="20"/>
<line class="link" x1="443.1" y1="1029" x2="521.9" y2="1029"/>
<circle class="body" cx="443.1" cy="1029" r="4.5"/>
<circle class="good" cx="521.9" cy="1029" r="4.5"/>
<path class="proposed" d="M521.9 1019.5l9.5 9.5 -9.5 9.5 -9.5 -9.5z"/>
<text class="quiet end" x="854" y="1033.5">16.25</text>
<text class="end" x="916" y="1033.5">90</text>
<text class="end" x="970" y="1033.5">18.00</text>
<text class="quiet" x="984" y="1033.5">fits</text>
<text class="end" x="1120" y="1033.5">+1.20</text>
<rect class="even" x="1128" y="1024" width="29" height="10"/>
<line class="intended" x1="1158.2" y1="1021" x2="1158.2" y2="1037"/>
<text class="end" x="1246" y="1033.5">90</text>
<text class="end" x="1300" y="1033.5">18.00</text>
<text class="quiet" x="1314" y="1033.5">fits</text>
<text class="end" x="1450" y="1033.5">+1.20</text>
<rect class="even" x="1458" y="1024" width="29" height="10"/>
<line class="intended" x1="1488.2" y1="1021" x2="1488.2" y2="1037"/>
<text class="strong" x="42" y="1061.5">4X</text>
<rect class="band" x="566.9" y="1047" width="45" height="20"/>
<line class="link" x1="499.4" y1="1057" x2="575.9" y2="1057"/>
<circle class="body" cx="499.4" cy="1057" r="4.5"/>
<circle class="good" cx="575.9" cy="1057" r="4.5"/>
<path class="proposed" d="M575.9 1047.5l9.5 9.5 -9.5 9.5 -9.5 -9.5z"/>
<text class="quiet end" x="854" y="1061.5">17.50</text>
<text class="end" x="916" y="1061.5">96</text>
<text class="end" x="970" y="1061.5">19.20</text>
<text class="quiet" x="984" y="1061.5">fits</text>
<text class="end" x="1120" y="1061.5">+1.20</text>
<rect class="even" x="1128" y="1052" width="29" height="10"/>
<line class="intended" x1="1158.2" y1="1049" x2="1158.2" y2="1065"/>
<text class="end" x="1246" y="1061.5">96</text>
<text class="end" x="1300" y="1061.5">19.20</text>
<text class="quiet" x="1314" y="1061.5">fits</text>
<text class="end" x="1450" y="1061.5">+1.20</text>
<rect class="even" x="1458" y="1052" width="29" height="10"/>
<line class="intended" x1="1488.2" y1="1049" x2="1488.2" y2="1065"/>
<text class="strong" x="42" y="1089.5">5X</text>
<rect class="band" x="623.2" y="1075" width="45" height="20"/>
<line class="link" x1="555.7" y1="1085" x2="629.9" y2="1085"/>
<circle class="body" cx="555.7" cy="1085" r="4.5"/>
<circle class="good" cx="629.9" cy="1085" r="4.5"/>
<path class="proposed" d="M629.9 1075.5l9.5 9.5 -9.5 9.5 -9.5 -9.5z"/>
<text class="quiet end" x="854" y="1089.5">18.75</text>
<text class="end" x="916" y="1089.5">102</text>
<text class="end" x="970" y="1089.5">20.40</text>
<text class="quiet" x="984" y="1089.5">fits</text>
<text class="end" x="1120" y="1089.5">+1.20</text>
<rect class="even" x="1128" y="1080" width="29" height="10"/>
<line class="intended" x1="1158.2" y1="1077" x2="1158.2" y2="1093"/>
<text class="end" x="1246" y="1089.5">102</text>
<text class="end" x="1300" y="1089.5">20.40</text>
<text class="quiet" x="1314" y="1089.5">fits</text>
<text class="end" x="1450" y="1089.5">+1.20</text>
<rect class="even" x="1458" y="1080" width="29" height="10"/>
<line class="intended" x1="1488.2" y1="1077" x2="1488.2" y2="1093"/>
<text class="strong bad" x="42" y="1117.5">6X</text>
<rect class="band" x="679.5" y="1103" width="45" height="20"/>
<line class="link" x1="611.9" y1="1113" x2="738" y2="1113"/>
<circle class="body" cx="611.9" cy="1113" r="4.5"/>
<circle class="bad" cx="738" cy="1113" r="4.5"/>
<path class="proposed" d="M684 1103.5l9.5 9.5 -9.5 9.5 -9.5 -9.5z"/>
<text class="quiet end" x="854" y="1117.5">20.00</text>
<text class="end" x="916" y="1117.5">114</text>
<text class="end" x="970" y="1117.5">22.80</text>
<text class="strong bad" x="984" y="1117.5">0.30 loose</text>
<text class="strong warning end" x="1120" y="1117.5">+2.40</text>
<rect class="uneven" x="1128" y="1108" width="58" height="10"/>
<line class="intended" x1="1158.2" y1="1105" x2="1158.2" y2="1121"/>
<text class="strong changed end" x="1246" y="1117.5">108</text>
<text class="end" x="1300" y="1117.5">21.60</text>
<text class="quiet" x="1314" y="1117.5">fits</text>
<text class="end" x="1450" y="1117.5">+1.20</text>
<rect class="even" x="1458" y="1108" width="29" height="10"/>
<line class="intended" x1="1488.2" y1="1105" x2="1488.2" y2="1121"/>
<text class="strong" x="42" y="1145.5">7X</text>
<rect class="band" x="735.7" y="1131" width="45" height="20"/>
<line class="link" x1="668.2" y1="1141" x2="738" y2="1141"/>
<circle class="body" cx="668.2" cy="1141" r="4.5"/>
<circle class="good" cx="738" cy="1141" r="4.5"/>
<path class="proposed" d="M738 1131.5l9.5 9.5 -9.5 9.5 -9.5 -9.5z"/>
<text class="quiet end" x="854" y="1145.5">21.25</text>
<text class="end" x="916" y="1145.5">114</text>
<text class="end" x="970" y="1145.5">22.80</text>
<text class="quiet" x="984" y="1145.5">fits</text>
<text class="strong warning end" x="1120" y="1145.5">+0.00</text>
<rect class="uneven" x="1127.3" y="1136" width="1.5" height="10"/>
<line class="intended" x1="1158.2" y1="1133" x2="1158.2" y2="1149"/>
<text class="end" x="1246" y="1145.5">114</text>
<text class="end" x="1300" y="1145.5">22.80</text>
<text class="quiet" x="1314" y="1145.5">fits</text>
<text class="end" x="1450" y="1145.5">+1.20</text>
<rect class="even" x="1458" y="1136" width="29" height="10"/>
<line class="intended" x1="1488.2" y1="1133" x2="1488.2" y2="1149"/>
<text class="small quiet" x="42" y="1177.5">As written</text>
<rect class="covered" x="139.2" y="1169" width="529" height="8"/>
<rect class="gap" x="184.3" y="1165" width="9" height="16"/>
<rect class="gap" x="238.3" y="1165" width="9" height="16"/>
<rect class="gap" x="292.3" y="1165" width="63" height="16"/>
<rect class="gap" x="400.4" y="1165" width="9" height="16"/>
<rect class="gap" x="454.4" y="1165" width="9" height="16"/>
<rect class="gap" x="508.4" y="1165" width="9" height="16"/>
<rect class="gap" x="562.4" y="1165" width="63" height="16"/>
<text class="small quiet" x="42" y="1199.5">Proposed</text>
<rect class="covered" x="139.2" y="1191" width="529" height="8"/>
<rect class="gap" x="184.3" y="1187" width="9" height="16"/>
<rect class="gap" x="238.3" y="1187" width="9" height="16"/>
<rect class="gap" x="292.3" y="1187" width="9" height="16"/>
<rect class="gap" x="346.3" y="1187" width="9" height="16"/>
<rect class="gap" x="400.4" y="1187" width="9" height="16"/>
<rect class="gap" x="454.4" y="1187" width="9" height="16"/>
<rect class="gap" x="508.4" y="1187" width="9" height="16"/>
<rect class="gap" x="562.4" y="1187" width="9" height="16"/>
<rect class="gap" x="616.4" y="1187" width="9" height="16"/>
<text class="small strong" x="892" y="1177.5">8 of 12 fit, 5 uneven jumps, 7 gaps (3.80 in)</text>
<text class="small strong changed" x="1222" y="1177.5">11 of 12 fit, 2 uneven jumps, 9 gaps (1.80 in)</text>
<text class="quiet" x="42" y="1227.5">Uncovered bodies, as written</text>
<text class="summary" x="226" y="1227.5">10.50–10.70, 11.70–11.90, 12.90–14.30, 15.30–15.50, 16.50–16.70, 17.70–17.90, 18.90–20.30</text>
<text class="quiet" x="42" y="1247.5">Uncovered bodies, proposed</text>
<text class="summary" x="226" y="1247.5">10.50–10.70, 11.70–11.90, 12.90–13.10, 14.10–14.30, 15.30–15.50, 16.50–16.70, 17.70–17.90, 18.90–19.10, 20.10–20.30</text>
<text class="quiet" x="42" y="1267.5">Proposed counts</text>
<text class="summary strong changed" x="226" y="1267.5">60 (60, 66, 66, 72, 78, 84, 90, 96, 102, 108, 114)</text>
<text class="heading" x="36" y="1317.5">Neck</text>
<text class="quiet" x="120" y="1317.5">5.5 sts per inch; multiple of 4, so steps of 0.73 in; 4 to 5.5 in of ease</text>
<rect class="stripe" x="36" y="1381" width="1500" height="28"/>
<rect class="stripe" x="36" y="1437" width="1500" height="28"/>
<rect class="stripe" x="36" y="1493" width="1500" height="45"/>
<rect class="stripe" x="36" y="1566" width="1500" height="28"/>
<rect class="stripe" x="36" y="1622" width="1500" height="28"/>
<rect class="stripe" x="36" y="1678" width="1500" height="28"/>
<line class="grid" x1="197.6" y1="1353" x2="197.6" y2="1706"/>
<text class="small quiet middle" x="197.6" y="1346.5">14</text>
<line class="grid" x1="314.2" y1="1353" x2="314.2" y2="1706"/>
<text class="small quiet middle" x="314.2" y="1346.5">16</text>
<line class="grid" x1="430.8" y1="1353" x2="430.8" y2="1706"/>
<text class="small quiet middle" x="430.8" y="1346.5">18</text>
<line class="grid" x1="547.5" y1="1353" x2="547.5" y2="1706"/>
<text class="small quiet middle" x="547.5" y="1346.5">20</text>
<line class="grid" x1="664.1" y1="1353" x2="664.1" y2="1706"/>
<text class="small quiet middle" x="664.1" y="1346.5">22</text>
<line class="grid" x1="780.8" y1="1353" x2="780.8" y2="1706"/>
<text class="small quiet middle" x="780.8" y="1346.5">24</text>
<text class="small quiet" x="42" y="1346.5">Size</text>
<line class="rule" x1="36" y1="1353" x2="1536" y2="1353"/>
<line class="rule" x1="36" y1="1706" x2="1536" y2="1706"/>
<text class="small quiet end" x="854" y="1346.5">Body</text>
<text class="strong" x="892" y="1324.5">As written</text>
<text class="strong changed" x="1222" y="1324.5">Proposed</text>
<text class="small quiet end" x="916" y="1346.5">Sts</text>
<text class="small quiet end" x="970" y="1346.5">Inches</text>
<text class="small quiet" x="984" y="1346.5">Fit</text>
<text class="small quiet end" x="1120" y="1346.5">Jump</text>
<text class="small quiet end" x="1246" y="1346.5">Sts</text>
<text class="small quiet end" x="1300" y="1346.5">Inches</text>
<text class="small quiet" x="1314" y="1346.5">Fit</text>
<text class="small quiet end" x="1450" y="1346.5">Jump</text>
<text class="strong" x="42" y="1371.5">XXS</text>
<rect class="band" x="372.5" y="1357" width="87.5" height="20"/>
<line class="link" x1="139.2" y1="1367" x2="399" y2="1367"/>
<circle class="body" cx="139.2" cy="1367" r="4.5"/>
<circle class="good" cx="399" cy="1367" r="4.5"/>
<path class="proposed" d="M399 1357.5l9.5 9.5 -9.5 9.5 -9.5 -9.5z"/>
<text class="quiet end" x="854" y="1371.5">13.00</text>
<text class="end" x="916" y="1371.5">96</text>
<text class="end" x="970" y="1371.5">17.45</text>
<text class="quiet" x="984" y="1371.5">fits</text>
<text class="end" x="1246" y="1371.5">96</text>
<text class="end" x="1300" y="1371.5">17.45</text>
<text class="quiet" x="1314" y="1371.5">fits</text>
<text class="strong" x="42" y="1399.5">XS</text>
<rect class="band" x="401.7" y="1385" width="87.5" height="20"/>
<line class="link" x1="168.4" y1="1395" x2="441.4" y2="1395"/>
<circle class="body" cx="168.4" cy="1395" r="4.5"/>
<circle class="good" cx="441.4" cy="1395" r="4.5"/>
<path class="proposed" d="M441.4 1385.5l9.5 9.5 -9.5 9.5 -9.5 -9.5z"/>
<text class="quiet end" x="854" y="1399.5">13.50</text>
<text class="end" x="916" y="1399.5">100</text>
<text class="end" x="970" y="1399.5">18.18</text>
<text class="quiet" x="984" y="1399.5">fits</text>
<text class="end" x="1120" y="1399.5">+0.73</text>
<rect class="even" x="1142.5" y="1390" width="14.5" height="10"/>
<line class="intended" x1="1152.5" y1="1387" x2="1152.5" y2="1403"/>
<text class="end" x="1246" y="1399.5">100</text>
<text class="end" x="1300" y="1399.5">18.18</text>
<text class="quiet" x="1314" y="1399.5">fits</text>
<text class="end" x="1450" y="1399.5">+0.73</text>
<rect class="even" x="1472.5" y="1390" width="14.5" height="10"/>
<line class="intended" x1="1482.5" y1="1387" x2="1482.5" y2="1403"/>
<text class="strong" x="42" y="1427.5">S</text>
<rect class="band" x="430.8" y="1413" width="87.5" height="20"/>
<line class="link" x1="197.6" y1="1423" x2="483.9" y2="1423"/>
<circle class="body" cx="197.6" cy="1423" r="4.5"/>
<circle class="good" cx="483.9" cy="1423" r="4.5"/>
<path class="proposed" d="M483.9 1413.5l9.5 9.5 -9.5 9.5 -9.5 -9.5z"/>
<text class="quiet end" x="854" y="1427.5">14.00</text>
<text class="end" x="916" y="1427.5">104</text>
<text class="end" x="970" y="1427.5">18.91</text>
<text class="quiet" x="984" y="1427.5">fits</text>
<text class="end" x="1120" y="1427.5">+0.73</text>
<rect class="even" x="1142.5" y="1418" width="14.5" height="10"/>
<line class="intended" x1="1152.5" y1="1415" x2="1152.5" y2="1431"/>
<text class="end" x="1246" y="1427.5">104</text>
<text class="end" x="1300" y="1427.5">18.91</text>
<text class="quiet" x="1314" y="1427.5">fits</text>
<text class="end" x="1450" y="1427.5">+0.73</text>
<rect class="even" x="1472.5" y="1418" width="14.5" height="10"/>
<line class="intended" x1="1482.5" y1="1415" x2="1482.5" y2="1431"/>
<text class="strong" x="42" y="1455.5">M</text>
<rect class="band" x="460" y="1441" width="87.5" height="20"/>
<line class="link" x1="226.7" y1="1451" x2="483.9" y2="1451"/>
<circle class="body" cx="226.7" cy="1451" r="4.5"/>
<circle class="good" cx="483.9" cy="1451" r="4.5"/>
<path class="proposed" d="M483.9 1441.5l9.5 9.5 -9.5 9.5 -9.5 -9.5z"/>
<text class="quiet end" x="854" y="1455.5">14.50</text>
<text class="end" x="916" y="1455.5">104</text>
<text class="end" x="970" y="1455.5">18.91</text>
<text class="quiet" x="984" y="1455.5">fits</text>
<text class="end" x="1120" y="1455.5">+0.00</text>
<rect class="even" x="1141.8" y="1446" width="1.5" height="10"/>
<line class="intended" x1="1152.5" y1="1443" x2="1152.5" y2="1459"/>
<text class="end" x="1246" y="1455.5">104</text>
<text class="end" x="1300" y="1455.5">18.91</text>
<text class="quiet" x="1314" y="1455.5">fits</text>
<text class="end" x="1450" y="1455.5">+0.00</text>
<rect class="even" x="1471.8" y="1446" width="1.5" height="10"/>
<line class="intended" x1="1482.5" y1="1443" x2="1482.5" y2="1459"/>
<text class="strong" x="42" y="1483.5">L</text>
<rect class="band" x="489.2" y="1469" width="87.5" height="20"/>
<line class="link" x1="255.9" y1="1479" x2="526.3" y2="1479"/>
<circle class="body" cx="255.9" cy="1479" r="4.5"/>
<circle class="good" cx="526.3" cy="1479" r="4.5"/>
<path class="proposed" d="M526.3 1469.5l9.5 9.5 -9.5 9.5 -9.5 -9.5z"/>
<text class="quiet end" x="854" y="1483.5">15.00</text>
<text class="end" x="916" y="1483.5">108</text>
<text class="end" x="970" y="1483.5">19.64</text>
<text class="quiet" x="984" y="1483.5">fits</text>
<text class="end" x="1120" y="1483.5">+0.73</text>
<rect class="even" x="1142.5" y="1474" width="14.5" height="10"/>
<line class="intended" x1="1152.5" y1="1471" x2="1152.5" y2="1487"/>
<text class="end" x="1246" y="1483.5">108</text>
<text class="end" x="1300" y="1483.5">19.64</text>
<text class="quiet" x="1314" y="1483.5">fits</text>
<text class="end" x="1450" y="1483.5">+0.73</text>
<rect class="even" x="1472.5" y="1474" width="14.5" height="10"/>
<line class="intended" x1="1482.5" y1="1471" x2="1482.5" y2="1487"/>
<text class="strong" x="42" y="1511.5">XL</text>
<rect class="band" x="518.3" y="1497" width="87.5" height="20"/>
<line class="link" x1="285" y1="1507" x2="547.5" y2="1507"/>
<circle class="body" cx="285" cy="1507" r="4.5"/>
<circle class="good" cx="547.5" cy="1507" r="4.5"/>
<path class="proposed" d="M568.7 1497.5l9.5 9.5 -9.5 9.5 -9.5 -9.5z"/>
<text class="quiet end" x="854" y="1511.5">15.50</text>
<text class="strong bad end" x="916" y="1511.5">110</text>
<text class="end" x="970" y="1511.5">20.00</text>
<text class="quiet" x="984" y="1511.5">fits</text>
<text class="end" x="1120" y="1511.5">+0.36</text>
<rect class="even" x="1142.5" y="1502" width="7.3" height="10"/>
<line class="intended" x1="1152.5" y1="1499" x2="1152.5" y2="1515"/>
<text class="strong changed end" x="1246" y="1511.5">112</text>
<text class="end" x="1300" y="1511.5">20.36</text>
<text class="quiet" x="1314" y="1511.5">fits</text>
<text class="end" x="1450" y="1511.5">+0.73</text>
<rect class="even" x="1472.5" y="1502" width="14.5" height="10"/>
<line class="intended" x1="1482.5" y1="1499" x2="1482.5" y2="1515"/>
<text class="small quiet" x="892" y="1528.5">110 breaks the repeat.</text>
<text class="strong" x="42" y="1556.5">2X</text>
<rect class="band" x="547.5" y="1542" width="87.5" height="20"/>
<line class="link" x1="314.2" y1="1552" x2="568.7" y2="1552"/>
<circle class="body" cx="314.2" cy="1552" r="4.5"/>
<circle class="good" cx="568.7" cy="1552" r="4.5"/>
<path class="proposed" d="M568.7 1542.5l9.5 9.5 -9.5 9.5 -9.5 -9.5z"/>
<text class="quiet end" x="854" y="1556.5">16.00</text>
<text class="end" x="916" y="1556.5">112</text>
<text class="end" x="970" y="1556.5">20.36</text>
<text class="quiet" x="984" y="1556.5">fits</text>
<text class="end" x="1120" y="1556.5">+0.36</text>
<rect class="even" x="1142.5" y="1547" width="7.3" height="10"/>
<line class="intended" x1="1152.5" y1="1544" x2="1152.5" y2="1560"/>
<text class="end" x="1246" y="1556.5">112</text>
<text class="end" x="1300" y="1556.5">20.36</text>
<text class="quiet" x="1314" y="1556.5">fits</text>
<text class="end" x="1450" y="1556.5">+0.00</text>
<rect class="even" x="1471.8" y="1547" width="1.5" height="10"/>
<line class="intended" x1="1482.5" y1="1544" x2="1482.5" y2="1560"/>
<text class="strong bad" x="42" y="1584.5">3X</text>
<rect class="band" x="576.6" y="1570" width="87.5" height="20"/>
<line class="link" x1="343.4" y1="1580" x2="695.9" y2="1580"/>
<circle class="body" cx="343.4" cy="1580" r="4.5"/>
<circle class="bad" cx="695.9" cy="1580" r="4.5"/>
<path class="proposed" d="M611.1 1570.5l9.5 9.5 -9.5 9.5 -9.5 -9.5z"/>
<text class="quiet end" x="854" y="1584.5">16.50</text>
<text class="end" x="916" y="1584.5">124</text>
<text class="end" x="970" y="1584.5">22.55</text>
<text class="strong bad" x="984" y="1584.5">0.55 loose</text>
<text class="strong warning end" x="1120" y="1584.5">+2.18</text>
<rect class="uneven" x="1142.5" y="1575" width="43.5" height="10"/>
<line class="intended" x1="1152.5" y1="1572" x2="1152.5" y2="1588"/>
<text class="strong changed end" x="1246" y="1584.5">116</text>
<text class="end" x="1300" y="1584.5">21.09</text>
<text class="quiet" x="1314" y="1584.5">fits</text>
<text class="end" x="1450" y="1584.5">+0.73</text>
<rect class="even" x="1472.5" y="1575" width="14.5" height="10"/>
<line class="intended" x1="1482.5" y1="1572" x2="1482.5" y2="1588"/>
<text class="strong" x="42" y="1612.5">4X</text>
<rect class="band" x="605.8" y="1598" width="87.5" height="20"/>
<line class="link" x1="372.5" y1="1608" x2="653.5" y2="1608"/>
<circle class="body" cx="372.5" cy="1608" r="4.5"/>
<circle class="good" cx="653.5" cy="1608" r="4.5"/>
<path class="proposed" d="M653.5 1598.5l9.5 9.5 -9.5 9.5 -9.5 -9.5z"/>
<text class="quiet end" x="854" y="1612.5">17.00</text>
<text class="end" x="916" y="1612.5">120</text>
<text class="end" x="970" y="1612.5">21.82</text>
<text class="quiet" x="984" y="1612.5">fits</text>
<text class="strong warning end" x="1120" y="1612.5">-0.73</text>
<rect class="uneven" x="1128" y="1603" width="14.5" height="10"/>
<line class="intended" x1="1152.5" y1="1600" x2="1152.5" y2="1616"/>
<text class="end" x="1246" y="1612.5">120</text>
<text class="end" x="1300" y="1612.5">21.82</text>
<text class="quiet" x="1314" y="1612.5">fits</text>
<text class="end" x="1450" y="1612.5">+0.73</text>
<rect class="even" x="1472.5" y="1603" width="14.5" height="10"/>
<line class="intended" x1="1482.5" y1="1600" x2="1482.5" y2="1616"/>
<text class="strong" x="42" y="1640.5">5X</text>
<rect class="band" x="635" y="1626" width="87.5" height="20"/>
<line class="link" x1="401.7" y1="1636" x2="695.9" y2="1636"/>
<circle class="body" cx="401.7" cy="1636" r="4.5"/>
<circle class="good" cx="695.9" cy="1636" r="4.5"/>
<path class="proposed" d="M695.9 1626.5l9.5 9.5 -9.5 9.5 -9.5 -9.5z"/>
<text class="quiet end" x="854" y="1640.5">17.50</text>
<text class="end" x="916" y="1640.5">124</text>
<text class="end" x="970" y="1640.5">22.55</text>
<text class="quiet" x="984" y="1640.5">fits</text>
<text class="end" x="1120" y="1640.5">+0.73</text>
<rect class="even" x="1142.5" y="1631" width="14.5" height="10"/>
<line class="intended" x1="1152.5" y1="1628" x2="1152.5" y2="1644"/>
<text class="end" x="1246" y="1640.5">124</text>
<text class="end" x="1300" y="1640.5">22.55</text>
<text class="quiet" x="1314" y="1640.5">fits</text>
<text class="end" x="1450" y="1640.5">+0.73</text>
<rect class="even" x="1472.5" y="1631" width="14.5" height="10"/>
<line class="intended" x1="1482.5" y1="1628" x2="1482.5" y2="1644"/>
<text class="strong" x="42" y="1668.5">6X</text>
<rect class="band" x="664.1" y="1654" width="87.5" height="20"/>
<line class="link" x1="430.8" y1="1664" x2="695.9" y2="1664"/>
<circle class="body" cx="430.8" cy="1664" r="4.5"/>
<circle class="good" cx="695.9" cy="1664" r="4.5"/>
<path class="proposed" d="M695.9 1654.5l9.5 9.5 -9.5 9.5 -9.5 -9.5z"/>
<text class="quiet end" x="854" y="1668.5">18.00</text>
<text class="end" x="916" y="1668.5">124</text>
<text class="end" x="970" y="1668.5">22.55</text>
<text class="quiet" x="984" y="1668.5">fits</text>
<text class="end" x="1120" y="1668.5">+0.00</text>
<rect class="even" x="1141.8" y="1659" width="1.5" height="10"/>
<line class="intended" x1="1152.5" y1="1656" x2="1152.5" y2="1672"/>
<text class="end" x="1246" y="1668.5">124</text>
<text class="end" x="1300" y="1668.5">22.55</text>
<text class="quiet" x="1314" y="1668.5">fits</text>
<text class="end" x="1450" y="1668.5">+0.00</text>
<rect class="even" x="1471.8" y="1659" width="1.5" height="10"/>
<line class="intended" x1="1482.5" y1="1656" x2="1482.5" y2="1672"/>
<text class="strong" x="42" y="1696.5">7X</text>
<rect class="band" x="693.3" y="1682" width="87.5" height="20"/>
<line class="link" x1="460" y1="1692" x2="738.3" y2="1692"/>
<circle class="body" cx="460" cy="1692" r="4.5"/>
<circle class="good" cx="738.3" cy="1692" r="4.5"/>
<path class="proposed" d="M738.3 1682.5l9.5 9.5 -9.5 9.5 -9.5 -9.5z"/>
<text class="quiet end" x="854" y="1696.5">18.50</text>
<text class="end" x="916" y="1696.5">128</text>
<text class="end" x="970" y="1696.5">23.27</text>
<text class="quiet" x="984" y="1696.5">fits</text>
<text class="end" x="1120" y="1696.5">+0.73</text>
<rect class="even" x="1142.5" y="1687" width="14.5" height="10"/>
<line class="intended" x1="1152.5" y1="1684" x2="1152.5" y2="1700"/>
<text class="end" x="1246" y="1696.5">128</text>
<text class="end" x="1300" y="1696.5">23.27</text>
<text class="quiet" x="1314" y="1696.5">fits</text>
<text class="end" x="1450" y="1696.5">+0.73</text>
<rect class="even" x="1472.5" y="1687" width="14.5" height="10"/>
<line class="intended" x1="1482.5" y1="1684" x2="1482.5" y2="1700"/>
<text class="small quiet" x="42" y="1728.5">As written</text>
<rect class="covered" x="139.2" y="1720" width="320.8" height="8"/>
<text class="small quiet" x="42" y="1750.5">Proposed</text>
<rect class="covered" x="139.2" y="1742" width="320.8" height="8"/>
<text class="small strong" x="892" y="1728.5">11 of 12 fit, 2 uneven jumps, no gaps</text>
<text class="small strong changed" x="1222" y="1728.5">12 of 12 fit, 0 uneven jumps, no gaps</text>
<text class="quiet" x="42" y="1778.5">Uncovered bodies, as written</text>
<text class="summary" x="226" y="1778.5">none</text>
<text class="quiet" x="42" y="1798.5">Uncovered bodies, proposed</text>
<text class="summary" x="226" y="1798.5">none</text>
<text class="quiet" x="42" y="1818.5">Proposed counts</text>
<text class="summary strong changed" x="226" y="1818.5">96 (100, 104, 104, 108, 112, 112, 116, 120, 124, 124, 128)</text>
</svg>
