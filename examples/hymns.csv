First line,Theme,Lines,Tune,Tune lines,Kind
"O come, O come, Emmanuel",Advent,42,Veni Emmanuel,14,
"Come, thou long-expected Jesus",Advent,30,Hyfrydol,14,
"Lo, he comes with clouds descending",Advent,40,Helmsley,16,
On Jordan's bank the Baptist's cry,Advent,28,Winchester New,8,
"Hark, the glad sound! the Saviour comes",Advent,24,Bristol,8,
Isaiah 40: Comfort ye my people,,12,,,reading
Of the Father's love begotten,Christmas,47,Divinum Mysterium,12,
"Angels, from the realms of glory",Christmas,36,Regent Square,12,
In the bleak midwinter,Christmas,34,Cranham,14,
While shepherds watched their flocks,Christmas,32,Winchester Old,8,
"O come, all ye faithful",Christmas,50,Adeste Fideles,14,
When I survey the wondrous cross,Passion,28,Rockingham,8,
My song is love unknown,Passion,54,Love Unknown,12,
"Ride on, ride on in majesty",Passion,28,Winchester New,,
"My God, and is thy table spread",Passion,24,Rockingham,,
A collect for Holy Week,,7,,,reading
Jesus Christ is risen today,Easter,36,Easter Hymn,12,
Alleluia! sing to Jesus,Easter,46,Hyfrydol,,
The day of resurrection,Easter,38,Ellacombe,14,
"Alleluia, alleluia! hearts to heaven",Easter,44,Hyfrydol,,
All people that on earth do dwell,Praise,28,Old Hundredth,8,
"Praise, my soul, the King of heaven",Praise,38,Lauda Anima,14,
"Holy, holy, holy! Lord God almighty",Praise,30,Nicaea,14,
"Praise God, from whom all blessings flow",Praise,12,Old Hundredth,,
Psalm 117,,4,,,reading
Be thou my vision,Trust,32,Slane,12,
"O God, our help in ages past",Trust,32,St Anne,8,
The King of love my shepherd is,Trust,32,St Columba,8,
"’Tis so sweet to trust in Jesus",Trust,35,Trust in Jesus,15,
Abide with me,Evening,32,Eventide,12,
"The day thou gavest, Lord, is ended",Evening,30,St Clement,10,
"Glory to thee, my God, this night",Evening,28,Tallis's Canon,8,
Nunc dimittis,,8,,,reading
