[48;2;16;17;43m [48;2;17;18;43m [48;2;17;18;44m [48;2;18;19;45m [48;2;41;33;59m[38;2;215;145;167m⡄[48;2;26;24;49m[38;2;184;126;152m⡀[48;2;33;28;54m[38;2;187;128;154m⡄[48;2;17;19;45m [48;2;17;18;45m  [48;2;18;19;45m [48;2;17;18;45m [48;2;30;27;53m[38;2;156;114;151m⡄[48;2;52;42;70m[38;2;161;117;153m⣇[48;2;37;32;59m⣄[48;2;25;24;50m[38;2;161;117;154m⡀[48;2;17;18;43m [48;2;16;17;43m [48;2;17;18;45m [48;2;17;19;45m [48;2;17;18;45m   [48;2;17;18;44m [48;2;17;18;43m [48;2;17;18;45m  [48;2;17;18;44m [48;2;17;18;45m   [48;2;17;18;44m [48;2;17;18;43m [48;2;24;23;48m[38;2;169;118;147m⢀[48;2;35;30;55m[38;2;197;134;157m⢠[48;2;53;41;67m[38;2;198;134;157m⣰[38;2;178;123;150m⣸[48;2;53;41;66m[38;2;197;133;157m⣰[48;2;33;28;54m[38;2;187;128;153m⢠[48;2;17;18;44m [0m
[48;2;17;18;43m [48;2;16;17;43m [48;2;17;18;43m [48;2;17;18;44m [48;2;85;62;87m[38;2;211;142;165m⠿[48;2;84;61;86m[38;2;195;133;156m⡿[48;2;45;36;61m[38;2;201;136;158m⠇[48;2;17;19;45m [48;2;54;44;73m[38;2;177;128;166m⢸[48;2;59;47;76m[38;2;187;134;169m⣰[48;2;81;62;92m[38;2;183;132;168m⣼[48;2;17;18;44m [48;2;76;59;89m[38;2;157;115;152m⣿[48;2;66;52;83m[38;2;146;108;147m⣿[48;2;75;58;88m[38;2;156;114;151m⣿[48;2;76;59;89m[38;2;158;115;152m⣿[48;2;39;33;61m[38;2;149;110;148m⡇[48;2;17;17;43m [48;2;17;18;45m   [48;2;17;19;45m [48;2;17;18;45m [48;2;31;27;53m[38;2;173;121;151m⡄[48;2;26;24;50m[38;2;180;125;154m⡀[48;2;17;18;45m  [48;2;17;18;44m  [48;2;17;18;45m [48;2;36;30;57m[38;2;189;131;159m⢠[48;2;63;48;75m⣴[48;2;17;18;44m [48;2;52;41;66m[38;2;196;133;156m⢸[48;2;100;71;96m[38;2;199;134;157m⣿[48;2;81;60;86m[38;2;178;123;150m⣿[48;2;89;65;90m[38;2;187;128;154m⣿[48;2;95;68;93m[38;2;193;131;156m⣿[48;2;92;67;92m[38;2;191;130;155m⣿[48;2;17;18;44m [0m
[48;2;17;18;43m  [48;2;17;18;44m [48;2;35;30;57m[38;2;188;133;166m⡠[48;2;37;31;58m[38;2;200;137;164m⠊[48;2;17;18;44m [48;2;17;18;43m [48;2;17;18;45m [48;2;85;64;95m[38;2;189;135;170m⢾[48;2;94;71;104m[38;2;169;124;162m⣿[48;2;97;74;106m[38;2;173;126;164m⣿[48;2;25;24;50m[38;2;152;113;154m⡀[48;2;40;34;62m[38;2;147;111;152m⢸[48;2;31;28;54m[38;2;162;118;154m⠉[48;2;51;42;71m[38;2;157;116;155m⡏[48;2;46;38;67m[38;2;147;110;151m⢹[48;2;17;18;44m [48;2;23;22;49m[38;2;134;104;148m⢀[48;2;35;31;59m[38;2;143;109;153m⢰[48;2;29;27;54m[38;2;141;108;152m⢠[48;2;17;18;44m [48;2;82;60;85m[38;2;205;139;162m⣧[38;2;204;138;162m⣶[48;2;79;58;85m[38;2;185;128;155m⣷[48;2;72;54;80m[38;2;191;131;157m⣧[48;2;17;19;45m [48;2;17;18;45m [48;2;17;18;44m  [48;2;18;19;45m[38;2;40;42;70m·[48;2;58;45;71m[38;2;200;137;163m⠛[48;2;102;73;99m[38;2;207;141;166m⢿[48;2;17;18;44m [48;2;43;34;60m[38;2;194;132;156m⠙[48;2;66;50;76m[38;2;184;127;154m⢻[48;2;46;37;63m[38;2;182;126;152m⠛[48;2;83;60;85m[38;2;208;140;163m⡟[48;2;93;67;92m[38;2;220;148;170m⢻[48;2;56;43;69m[38;2;204;138;161m⠛[48;2;31;27;53m[38;2;211;142;165m⠁[0m
[48;2;17;18;43m [48;2;31;28;56m[38;2;140;109;156m⣠[48;2;35;30;58m[38;2;156;117;159m⠎[48;2;17;18;43m [48;2;17;18;44m [48;2;39;33;60m[38;2;153;112;147m⣆[48;2;54;43;71m[38;2;169;121;154m⣦[48;2;51;40;67m[38;2;206;141;167m⣄[48;2;17;18;44m [48;2;48;41;71m[38;2;159;121;166m⡇[48;2;41;35;65m[38;2;140;110;157m⡜[48;2;17;18;44m [48;2;42;36;66m[38;2;146;113;160m⡸[48;2;17;18;44m [48;2;37;33;62m[38;2;134;106;153m⡇[48;2;36;32;60m[38;2;149;114;160m⠸[48;2;26;25;52m[38;2;156;120;168m⡀[48;2;37;32;61m[38;2;149;113;156m⠸[48;2;63;51;84m[38;2;143;109;153m⢿[48;2;62;50;81m[38;2;153;115;158m⠿[48;2;17;18;43m [48;2;114;80;105m[38;2;208;140;163m⣿[48;2;120;84;108m[38;2;212;143;166m⣿[48;2;100;72;98m[38;2;195;133;159m⣿[48;2;49;39;65m[38;2;185;128;155m⡇[48;2;28;25;52m[38;2;173;125;161m⢀[48;2;56;45;74m[38;2;166;121;158m⣴[48;2;56;45;76m[38;2;139;105;145m⣷[48;2;46;38;66m[38;2;161;118;156m⣆[48;2;17;18;44m [48;2;17;18;45m [48;2;61;48;76m[38;2;199;140;174m⢸[48;2;17;18;45m [48;2;17;18;43m [48;2;36;31;58m[38;2;148;110;149m⢸[48;2;17;18;43m [48;2;59;46;73m[38;2;202;140;170m⡇[48;2;66;50;77m[38;2;215;147;174m⡜[48;2;17;18;45m [48;2;17;18;44m [0m
[48;2;31;28;57m[38;2;147;116;168m⠰[48;2;51;44;76m[38;2;153;120;170m⡹[48;2;18;19;45m [48;2;19;19;45m[38;2;41;43;70m· [48;2;64;50;79m[38;2;156;113;149m⢿[48;2;71;55;85m[38;2;155;113;149m⣿[48;2;56;44;72m[38;2;189;132;162m⡇[48;2;30;28;58m[38;2;161;127;181m⢀[48;2;70;58;95m[38;2;157;123;175m⢷[48;2;27;25;53m[38;2;142;113;164m⠁[48;2;27;26;55m[38;2;148;118;172m⢀[48;2;35;31;61m[38;2;136;109;161m⠇[48;2;33;31;60m[38;2;130;106;160m⡰[48;2;39;35;66m[38;2;131;107;160m⢣[48;2;32;29;59m[38;2;124;102;156m⢰[48;2;28;26;55m[38;2;158;122;171m⠁[48;2;19;19;46m [48;2;43;37;69m[38;2;138;110;160m⢸[48;2;18;19;45m  [48;2;55;43;72m[38;2;187;133;166m⡸[48;2;19;20;47m [48;2;50;41;69m[38;2;178;127;163m⡇[48;2;19;19;45m [48;2;32;28;56m[38;2;187;133;167m⠈[48;2;47;39;67m[38;2;184;131;166m⠙[48;2;54;44;75m[38;2;143;109;151m⡟[48;2;30;27;55m[38;2;148;110;150m⠉[48;2;19;19;46m [48;2;35;31;60m[38;2;162;124;173m⡠[48;2;70;55;88m[38;2;185;136;179m⢺[48;2;44;37;67m[38;2;172;129;173m⠱[48;2;26;24;52m[38;2;144;114;165m⡀[48;2;36;31;59m[38;2;154;116;159m⠸[48;2;27;25;53m[38;2;162;122;167m⡀[48;2;62;49;78m[38;2;199;142;179m⡇[48;2;53;43;73m[38;2;181;132;172m⢇[48;2;19;20;47m  [0m
[48;2;24;22;50m [48;2;39;35;68m[38;2;139;115;174m⠇[48;2;24;23;52m [48;2;23;22;50m [48;2;24;22;50m [48;2;38;33;63m[38;2;165;122;163m⠘[48;2;34;30;60m[38;2;138;109;157m⡄[48;2;48;41;72m[38;2;154;117;162m⡇[48;2;51;45;81m[38;2;142;117;178m⢸[48;2;50;44;80m[38;2;141;117;177m⢸[48;2;24;23;52m [48;2;33;30;61m[38;2;126;106;164m⠘[48;2;40;36;69m[38;2;135;112;172m⡰[48;2;31;29;59m[38;2;140;114;171m⠁[48;2;53;46;82m[38;2;135;113;172m⣎[48;2;47;41;76m[38;2;138;114;173m⢸[48;2;25;24;53m  [48;2;50;43;79m[38;2;139;114;173m⢸[48;2;29;27;57m[38;2;113;99;160m⡀[48;2;24;23;51m [48;2;44;37;68m[38;2;163;123;168m⠸[48;2;37;33;63m[38;2;155;120;170m⣀[48;2;45;39;70m[38;2;149;115;162m⢇[48;2;24;23;51m [48;2;25;24;53m [48;2;38;34;65m[38;2;149;118;172m⢠[48;2;41;36;67m[38;2;141;112;163m⠣[48;2;32;29;59m[38;2;141;114;170m⡀[48;2;34;31;61m[38;2;164;128;181m⠐[48;2;46;40;73m[38;2;159;125;180m⡅[48;2;52;44;79m[38;2;155;123;178m⢸[48;2;25;24;53m [48;2;51;43;78m[38;2;152;121;176m⢣[48;2;24;23;51m [48;2;51;44;77m[38;2;135;108;160m⢷[48;2;35;31;61m[38;2;178;133;177m⠁[48;2;55;46;79m[38;2;171;130;178m⢸[48;2;25;24;53m  [0m
[48;2;31;28;59m [48;2;32;29;61m [48;2;32;29;60m [48;2;31;28;59m   [48;2;60;50;87m[38;2;145;116;172m⢫[48;2;52;45;80m[38;2;141;115;171m⢇[48;2;31;28;59m [48;2;51;45;84m[38;2;124;110;178m⢸[48;2;32;28;60m [48;2;31;27;58m [48;2;36;32;65m[38;2;123;106;170m⠁[48;2;37;33;66m[38;2;122;107;174m⠠[48;2;51;45;82m[38;2;130;111;176m⠛[48;2;48;42;79m[38;2;136;116;181m⠇[48;2;33;29;62m  [48;2;55;48;89m[38;2;133;115;183m⢸[48;2;38;34;68m[38;2;129;111;176m⠈[48;2;44;39;76m[38;2;117;104;170m⡆[48;2;31;28;58m [48;2;52;44;80m[38;2;144;116;173m⡎[48;2;50;43;78m[38;2;139;113;170m⢸[48;2;35;31;63m[38;2;123;104;164m⡀[48;2;32;29;60m [48;2;52;45;82m[38;2;132;112;174m⢸[48;2;31;28;59m [48;2;46;40;76m[38;2;131;110;172m⠱[48;2;39;34;68m[38;2;133;114;180m⡀[48;2;40;35;68m[38;2;151;123;183m⠈[48;2;56;49;88m[38;2;122;106;170m⢾[48;2;32;29;61m [48;2;51;43;79m[38;2;173;137;195m⠘[48;2;37;33;65m[38;2;127;110;174m⠄[48;2;45;39;74m[38;2;128;107;165m⢸[48;2;32;29;60m [48;2;32;29;61m[38;2;49;46;78m· [48;2;32;28;60m [0m
[48;2;40;34;69m [48;2;41;35;70m [48;2;41;35;69m [48;2;40;34;68m   [48;2;39;33;67m [48;2;47;40;76m[38;2;123;107;172m⠘[48;2;40;34;69m [48;2;50;43;82m[38;2;129;113;184m⠘[48;2;40;35;69m [48;2;40;34;68m  [48;2;40;35;69m [48;2;40;34;68m [48;2;41;35;70m [48;2;41;35;71m [48;2;42;36;71m [48;2;61;53;95m⡎[48;2;40;34;68m [48;2;55;47;87m[38;2;109;96;158m⣸[48;2;39;34;67m [48;2;46;39;75m[38;2;125;107;171m⠃[48;2;46;40;76m[38;2;127;109;172m⠘[48;2;42;36;71m[38;2;121;104;167m⠁[48;2;41;35;70m [48;2;56;48;89m[38;2;133;117;188m⠎[48;2;41;35;70m  [48;2;53;46;85m[38;2;126;111;180m⠣[48;2;40;34;69m [48;2;48;41;79m⠘[48;2;50;43;81m[38;2;134;117;187m⠃[48;2;42;36;71m [48;2;40;34;68m [48;2;52;44;82m[38;2;122;106;171m⢸[48;2;40;34;69m [48;2;41;35;70m [48;2;41;35;69m [48;2;40;35;69m [0m
[48;2;93;72;125m[38;2;62;49;78m▀[48;2;88;69;125m[38;2;62;49;79m▀[48;2;101;78;139m[38;2;63;50;79m▀[48;2;108;82;144m[38;2;85;66;111m▀[48;2;89;69;127m[38;2;97;74;126m▀[48;2;85;67;124m[38;2;98;76;129m▀[48;2;92;71;130m▀[48;2;84;66;122m[38;2;89;69;116m▀[48;2;80;63;118m[38;2;64;51;83m▀[48;2;86;67;125m[38;2;74;58;97m▀[48;2;81;64;120m[38;2;69;54;90m▀[48;2;92;72;130m[38;2;82;64;107m▀[48;2;103;79;140m[38;2;80;62;105m▀[48;2;106;81;143m[38;2;63;50;80m▀[48;2;101;78;139m[38;2;62;49;79m▀[48;2;105;81;143m[38;2;71;56;92m▀[48;2;86;67;125m[38;2;70;55;90m▀[48;2;84;66;119m[38;2;63;50;80m▀[48;2;86;67;112m[38;2;63;50;79m▀[48;2;106;81;139m▀[48;2;106;81;132m▀[48;2;107;81;130m[38;2;62;49;79m▀[48;2;89;68;92m[38;2;62;49;78m▀[48;2;87;66;86m▀[48;2;88;66;87m[38;2;62;49;79m▀[48;2;89;67;88m[38;2;63;50;80m▀[48;2;88;67;88m[38;2;63;50;79m▀▀[48;2;88;66;87m[38;2;62;49;79m▀▀▀[48;2;87;66;86m[38;2;62;49;78m▀[48;2;88;67;88m[38;2;63;50;79m▀[48;2;88;67;87m[38;2;62;49;79m▀[48;2;87;66;87m[38;2;62;49;78m▀[38;2;62;49;79m▀[48;2;88;67;87m▀▀[48;2;88;67;88m[38;2;62;50;79m▀[48;2;87;66;87m[38;2;62;49;78m▀[0m
[48;2;149;107;104m[38;2;116;87;123m▀[48;2;136;99;110m[38;2;116;88;138m▀[48;2;131;96;108m[38;2;107;81;123m▀[48;2;124;92;108m[38;2;102;78;124m▀[48;2;125;92;104m[38;2;97;73;108m▀[48;2;140;101;101m[38;2;106;79;96m▀[48;2;148;106;102m[38;2;108;80;95m▀[48;2;138;100;101m[38;2;85;66;115m▀[48;2;87;67;102m[38;2;85;66;118m▀[48;2;76;60;113m[38;2;72;57;106m▀[48;2;74;59;111m[38;2;58;47;97m▀[48;2;75;59;112m[38;2;62;50;102m▀[48;2;73;58;110m[38;2;86;67;123m▀[48;2;87;68;123m[38;2;88;69;125m▀[48;2;90;70;126m[38;2;102;78;137m▀[48;2;73;58;110m[38;2;84;66;122m▀[48;2;74;58;111m[38;2;116;89;151m▀[48;2;76;60;114m[38;2;107;82;143m▀[48;2;88;68;116m[38;2;98;76;131m▀[48;2;132;97;105m[38;2;110;82;103m▀[48;2;131;96;109m[38;2;116;86;109m▀[48;2;133;97;108m[38;2;116;86;94m▀[48;2;145;105;101m[38;2;115;85;94m▀[48;2;149;108;103m[38;2;118;87;95m▀[48;2;149;107;103m[38;2;117;86;95m▀[48;2;152;109;105m[38;2;120;88;97m▀[48;2;150;108;105m[38;2;119;87;96m▀[48;2;150;108;103m[38;2;118;87;96m▀[48;2;151;109;104m[38;2;119;88;97m▀[48;2;150;108;103m[38;2;118;87;96m▀[48;2;148;107;102m[38;2;117;86;95m▀▀[48;2;147;106;101m[38;2;116;85;94m▀[48;2;149;107;103m[38;2;118;86;95m▀[48;2;146;105;100m[38;2;115;85;93m▀[48;2;147;106;101m[38;2;116;85;94m▀[48;2;150;108;104m[38;2;119;87;96m▀[48;2;149;107;102m[38;2;117;86;95m▀▀[48;2;147;106;101m[38;2;116;85;94m▀[0m
[48;2;105;78;95m[38;2;80;62;109m▀[48;2;59;48;96m[38;2;85;66;120m▀[48;2;83;65;118m[38;2;97;75;131m▀[48;2;90;70;123m[38;2;97;75;130m▀[48;2;84;65;118m[38;2;77;61;113m▀[48;2;64;51;99m[38;2;50;41;87m▀[48;2;64;52;99m[38;2;55;45;92m▀[48;2;59;48;96m[38;2;37;33;77m▀[48;2;58;47;94m[38;2;40;34;79m▀[48;2;64;51;100m[38;2;48;40;87m▀[48;2;68;55;104m[38;2;61;50;99m▀[48;2;61;50;98m[38;2;74;59;110m▀[48;2;48;40;85m[38;2;54;45;92m▀[48;2;53;44;90m[38;2;64;52;101m▀[48;2;42;36;79m[38;2;64;51;100m▀[48;2;49;41;86m[38;2;55;45;92m▀[48;2;64;52;100m[38;2;60;49;98m▀[48;2;68;55;104m[38;2;67;54;104m▀[48;2;54;44;90m[38;2;50;42;88m▀[48;2;71;56;106m[38;2;63;51;100m▀[48;2;52;43;86m[38;2;65;53;102m▀[48;2;62;50;92m[38;2;100;75;97m▀[48;2;70;55;96m[38;2;117;86;99m▀[48;2;77;61;112m[38;2;95;74;129m▀[48;2;113;84;105m[38;2;100;76;118m▀[48;2;182;130;112m[38;2;106;81;137m▀[48;2;199;141;114m[38;2;132;97;119m▀[48;2;203;143;114m[38;2;141;103;120m▀[48;2;185;132;115m[38;2;168;121;112m▀[48;2;209;148;116m[38;2;182;130;111m▀[48;2;205;145;113m[38;2;178;127;108m▀[48;2;206;146;114m[38;2;180;128;109m▀[48;2;204;144;113m[38;2;178;126;108m▀[48;2;201;142;111m[38;2;175;125;106m▀[48;2;204;144;112m[38;2;177;126;108m▀[48;2;203;143;112m[38;2;177;126;107m▀[48;2;208;147;115m[38;2;181;129;110m▀[48;2;206;146;114m[38;2;180;128;109m▀[48;2;204;144;113m[38;2;178;127;108m▀[38;2;178;126;108m▀[0m
[48;2;7;6;14m[38;2;120;84;67m▀[38;2;139;98;76m▀[38;2;82;62;90m▀[38;2;85;66;117m▀[38;2;86;67;119m▀[38;2;87;68;120m▀[38;2;75;59;109m▀▀[48;2;8;7;14m[38;2;86;67;119m▀[48;2;11;9;16m[38;2;82;64;115m▀[48;2;15;12;18m[38;2;57;47;92m▀[48;2;18;14;19m[38;2;71;55;88m▀[48;2;16;12;18m[38;2;120;88;94m▀[48;2;7;6;14m[38;2;109;80;91m▀[38;2;108;80;91m▀[38;2;62;50;96m▀[38;2;67;53;97m▀[38;2;59;47;87m▀[38;2;60;48;87m▀[38;2;95;71;95m▀[38;2;200;141;111m▀[38;2;201;142;114m▀[38;2;217;153;115m▀[38;2;199;140;114m▀[38;2;227;159;118m▀[38;2;231;162;120m▀[38;2;230;161;119m▀[38;2;227;159;118m▀[38;2;229;161;119m▀[38;2;227;160;118m▀[38;2;225;158;117m▀[38;2;218;153;114m▀[38;2;212;149;110m▀[38;2;206;145;108m▀[38;2;201;141;105m▀[38;2;206;144;107m▀[38;2;226;159;118m▀[38;2;226;159;117m▀[48;2;8;6;14m▀[48;2;24;18;22m[38;2;223;156;116m▀[0m
   One Second of Red, no. 7, 40 by 12
     9h 11m of night, 1.006s of red
