First line,Theme,Lines,Tune,Tune lines,Kind
"O come, O come, Emmanuel",Advent,36,Veni Emmanuel,14,
"Lo, he comes with clouds descending",Advent,50,Helmsley,16,
On Jordan's bank the Baptist's cry,Advent,28,Winchester New,8,
Alleluia! sing to Jesus,Easter,46,Hyfrydol,14,
Jesus Christ is risen today,Easter,40,Easter Hymn,12,
"Alleluia, alleluia! hearts to heaven",Easter,44,Hyfrydol,,
Psalm 117,,4,,,reading
