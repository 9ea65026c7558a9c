Parcela;Linha;Árvore;DAP 14/03/2022;DAP 20/03/2023;DAP 18/03/2024;DAP 17/03/2025;DAP 16/03/2026;Ht 14/03/2022;Ht 20/03/2023;Ht 18/03/2024;Ht 17/03/2025;Ht 16/03/2026;Área da parcela (m²)
Aroeira;1;1;6,5;9,8;12,1;13,5;14,0;10,4;15,5;19,0;21,2;22,5;432
Aroeira;1;2;8,7;12,5;15,3;17,1;18,7;12,1;17,8;21,6;24,2;26,1;
Aroeira;1;3;9,6;14,1;17,1;18,9;20,8;11,7;17,2;21,0;23,0;24,8;
Aroeira;1;4;7,5;10,8;13,4;15,4;16,9;10,8;15,9;19,6;22,2;23,8;
Aroeira;1;5;6,3;9,3;11,0;12,8;14,1;10,4;15,3;18,8;21,2;23,1;
Aroeira;1;6;8,1;11,5;morta;morta;morta;11,2;16,4;;;;
Aroeira;1;7;8,9;13,1;16,2;18,1;19,3;11,8;17,4;21,3;23,7;25,4;
Aroeira;1;8;9,7;14,1;17,0;18,8;20,4;12,4;18,4;22,5;24,7;26,9;
Aroeira;2;9;6,5;9,6;11,2;12,6;13,4;;;;;;
Aroeira;2;10;6,4;9,3;11,0;12,4;13,0;;;;;;
Aroeira;2;11;9,2;13,3;16,2;18,8;19,9;;;;;;
Aroeira;2;12;8,9;12,6;15,4;17,4;18,4;;;;;;
Aroeira;2;13;10,3;15,2;18,9;21,1;22,8;;;;;;
Aroeira;2;14;9,6;14,0;16,7;18,2;19,7;;;;;;
Aroeira;2;15;8,1;12,0;14,6;16,8;18,0;;;;;;
Aroeira;2;16;7,8;11,1;13,6;15,4;17,0;;;;;;
Aroeira;3;17;11,1;16,2;19,7;21,8;23,7;12,9;19,0;23,4;25,9;27,8;
Aroeira;3;18;7,8;11,4;13,1;14,8;16,1;10,9;16,0;19,1;21,4;23,1;
Aroeira;3;19;7,1;10,3;12,6;13,7;15,1;10,8;15,5;19,0;21,4;23,3;
Aroeira;3;20;9,7;14,4;17,5;12,3;21,7;12,1;17,8;22,3;20,8;26,7;
Aroeira;3;21;6,1;9,3;11,3;19,8;13,5;10,4;15,7;19,1;25,3;23,1;
Aroeira;3;22;8,4;12,0;14,2;16,1;17,6;11,8;17,3;20,5;23,6;25,4;
Aroeira;3;23;7,7;10,8;13,0;14,5;15,5;11,1;16,4;20,2;22,1;23,9;
Aroeira;3;24;8,1;11,6;14,1;15,2;16,8;11,6;17,4;21,0;23,1;25,1;
Aroeira;4;25;8,6;12,5;15,8;17,7;19,3;;;;;;
Aroeira;4;26;9,2;13,7;16,7;18,4;20,2;;;;;;
Aroeira;4;27;6,6;9,5;12,1;14,2;15,1;;;;;;
Aroeira;4;28;8,5;12,5;15,6;17,0;17,8;;;;;;
Aroeira;4;29;5,7;8,3;10,0;11,0;12,0;;;;;;
Aroeira;4;30;9,2;13,5;52,8;19,3;20,7;;;;;;
Aroeira;4;31;6,2;8,9;10,6;12,3;13,1;;;;;;
Aroeira;4;32;8,0;11,7;14,0;15,4;16,5;;;;;;
Aroeira;5;33;8,3;12,1;14,9;17,0;17,9;;;;;;
Aroeira;5;34;8,2;11,7;14,6;16,6;morta;;;;;;
Aroeira;5;35;7,1;10,0;12,3;14,0;15,4;;;;;;
Aroeira;5;36;8,5;12,8;15,6;17,3;18,2;;;;;;
Aroeira;5;37;11,1;16,2;19,2;21,4;23,1;;;;;;
Aroeira;5;38;8,1;12,0;14,3;15,9;16,6;;;;;;
Aroeira;5;39;9,4;13,8;16,6;18,3;19,8;;;;;;
Aroeira;5;40;6,4;8,8;10,4;11,5;12,6;;;;;;
Aroeira;6;41;7,8;11,8;14,5;16,6;17,7;;;;;;
Aroeira;6;42;9,1;13,7;16,5;18,8;203;;;;;;
Aroeira;6;43;8,1;11,7;14,3;16,7;18,1;;;;;;
Aroeira;6;44;8,7;12,8;15,5;17,4;19,1;;;;;;
Aroeira;6;45;8,3;12,1;14,5;16,3;17,4;;;;;;
Aroeira;6;46;6,8;9,5;11,5;12,6;13,4;;;;;;
Aroeira;6;47;9,0;morta;morta;morta;morta;;;;;;
Aroeira;6;48;7,1;10,2;12,6;13,8;15,3;;;;;;
Buriti;1;1;7,7;11,2;13,7;15,3;16,5;11,2;16,6;20,2;22,7;24,4;360
Buriti;1;2;7,2;10,8;13,1;15,1;16,3;10,9;16,3;20,2;22,5;24,0;
Buriti;1;3;7,7;11,6;14,5;16,7;17,7;11,1;16,7;20,4;23,2;25,0;
Buriti;1;4;7,5;10,7;12,9;morta;morta;10,3;15,2;18,5;;;
Buriti;1;5;7,7;11,5;14,0;16,1;17,5;11,2;16,8;20,5;23,1;25,4;
Buriti;1;6;7,1;10,3;12,9;14,9;16,2;10,9;16,1;19,9;22,5;23,8;
Buriti;1;7;7,0;10,1;12,7;14,4;15,6;10,7;15,5;19,3;22,0;23,6;
Buriti;1;8;6,1;9,1;10,7;12,3;12,8;10,3;15,7;18,8;21,5;22,7;
Buriti;2;9;6,6;9,5;11,8;13,1;13,8;;;;;;
Buriti;2;10;9,5;13,5;17,1;19,4;21,0;;;;;;
Buriti;2;11;8,1;11,6;14,6;16,3;17,5;;;;;;
Buriti;2;12;7,5;10,6;13,0;14,9;16,0;;;;;;
Buriti;2;13;7,1;10,5;12,8;14,3;15,6;;;;;;
Buriti;2;14;7,5;11,5;14,1;15,9;17,4;;;;;;
Buriti;2;15;7,8;12,1;14,6;16,6;18,5;;;;;;
Buriti;2;16;6,6;9,5;11,6;13,5;14,0;;;;;;
Buriti;3;17;7,6;10,7;13,1;14,7;16,0;11,2;16,3;19,9;22,6;24,3;
Buriti;3;18;8,8;morta;morta;11,8;morta;11,9;;;19,9;;
Buriti;3;19;6,0;8,7;10,7;15,6;12,7;10,2;15,2;18,7;23,3;22,2;
Buriti;3;20;7,5;10,9;13,2;11,1;16,3;10,5;15,8;19,0;18,7;22,9;
Buriti;3;21;5,8;8,3;9,7;19,1;12,0;10,2;15,1;17,7;25,1;21,5;
Buriti;3;22;8,8;13,0;16,6;17,5;20,5;12,1;17,6;22,3;24,3;26,6;
Buriti;3;23;8,5;12,8;15,5;8,3;18,8;11,2;16,4;20,0;15,7;24,2;
Buriti;3;24;4,4;6,5;7,8;morta;9,2;8,6;13,2;15,9;;18,8;
Buriti;4;25;7,1;9,9;12,1;13,9;14,7;;;;;;
Buriti;4;26;6,6;9,5;11,6;13,0;14,0;;;;;;
Buriti;4;27;6,6;9,6;11,5;12,7;13,7;;;;;;
Buriti;4;28;7,5;11,0;13,5;15,8;17,1;;;;;;
Buriti;4;29;9,2;13,7;16,9;19,4;20,9;;;;;;
Buriti;4;30;6,4;9,9;12,0;13,3;14,7;;;;;;
Buriti;4;31;7,2;10,6;13,0;14,8;16,2;;;;;;
Buriti;4;32;6,6;9,5;12,0;13,4;14,8;;;;;;
Buriti;5;33;7,2;10,3;12,9;14,6;15,8;;;;;;
Buriti;5;34;8,5;13,0;16,2;18,8;20,1;;;;;;
Buriti;5;35;8,8;12,6;15,8;12,1;13,2;;;;;;
Buriti;5;36;6,0;8,8;10,2;11,6;12,7;;;;;;
Buriti;5;37;5,8;8,0;9,5;10,9;11,7;;;;;;
Buriti;5;38;6,5;9,1;11,5;13,3;14,9;;;;;;
Buriti;5;39;5,7;8,4;10,4;11,8;13,1;;;;;;
Buriti;5;40;6,9;10,2;12,7;14,4;15,6;;;;;;
Buriti;6;41;7,8;11,8;14,6;16,3;17,5;;;;;;
Buriti;6;42;7,1;10,3;12,5;14,4;15,1;;;;;;
Buriti;6;43;6,1;8,6;10,8;17,8;19,0;;;;;;
Buriti;6;44;6,6;9,5;11,6;13,2;14,1;;;;;;
Buriti;6;45;8,3;12,3;15,2;17,0;18,2;;;;;;
Buriti;6;46;8,4;12,7;15,8;17,4;81,7;;;;;;
Buriti;6;47;5,5;7,8;9,4;10,8;12,1;;;;;;
Buriti;6;48;5,4;8,3;9,9;11,2;12,0;;;;;;
Cedro;1;1;8,6;12,8;morta;morta;morta;11,2;17,0;;;;432
Cedro;1;2;11,9;17,3;21,1;24,0;25,7;12,4;18,2;22,4;25,0;27,0;
Cedro;1;3;8,7;12,6;15,1;17,1;18,7;12,2;18,1;22,0;24,5;26,2;
Cedro;1;4;6,2;8,8;10,4;11,9;12,7;10,1;14,5;17,6;20,2;21,5;
Cedro;1;5;9,4;13,2;16,1;18,1;19,7;12,1;17,5;21,2;23,7;25,7;
Cedro;1;6;7,4;10,3;12,6;13,7;14,5;11,2;16,2;19,9;21,8;23,5;
Cedro;1;7;11,3;16,9;20,6;23,4;25,2;12,3;17,8;22,3;24,9;26,4;
Cedro;1;8;8,5;12,3;14,6;16,5;17,9;11,8;17,1;20,9;23,7;25,3;
Cedro;2;9;7,9;11,6;13,7;15,5;17,3;;;;;;
Cedro;2;10;7,3;10,7;13,0;14,5;15,9;;;;;;
Cedro;2;11;8,9;13,1;15,7;17,7;19,1;;;;;;
Cedro;2;12;6,4;9,4;11,5;12,6;10,0;;;;;;
Cedro;2;13;8,7;12,5;14,9;16,6;17,8;;;;;;
Cedro;2;14;8,2;11,8;14,2;16,0;17,5;;;;;;
Cedro;2;15;7,9;11,6;14,1;16,0;17,1;;;;;;
Cedro;2;16;10,2;14,7;17,6;19,6;21,4;;;;;;
Cedro;3;17;10,2;14,4;18,2;20,0;21,8;12,7;18,3;22,6;25,6;26,8;
Cedro;3;18;8,9;12,8;15,5;16,9;18,6;12,2;17,4;21,5;24,0;25,6;
Cedro;3;19;7,5;10,5;12,8;14,2;15,4;11,3;16,2;19,9;22,3;24,1;
Cedro;3;20;7,2;10,5;12,5;14,3;15,2;10,9;15,9;19,4;22,1;23,5;
Cedro;3;21;9,2;13,1;16,4;18,4;20,1;11,6;17,4;21,2;23,7;24,9;
Cedro;3;22;11,9;17,0;morta;23,3;25,0;13,1;19,3;;26,2;28,0;
Cedro;3;23;8,1;11,6;14,1;15,7;17,2;11,4;17,1;20,7;23,0;25,2;
Cedro;3;24;7,6;11,4;13,4;15,2;16,9;11,5;17,3;21,0;23,6;25,5;
Cedro;4;25;7,8;11,1;13,4;15,5;16,9;;;;;;
Cedro;4;26;7,2;10,3;12,7;14,5;15,6;;;;;;
Cedro;4;27;7,3;10,5;12,6;14,3;15,8;;;;;;
Cedro;4;28;6,9;10,1;12,2;13,8;28,3;;;;;;
Cedro;4;29;10,9;16,1;19,4;21,6;23,1;;;;;;
Cedro;4;30;8,8;13,1;15,7;17,5;18,9;;;;;;
Cedro;4;31;8,0;11,1;13,5;15,1;16,7;;;;;;
Cedro;4;32;6,4;9,5;11,3;12,5;13,4;;;;;;
Cedro;5;33;9,1;13,2;16,0;18,1;19,6;;;;;;
Cedro;5;34;8,8;12,5;15,9;17,7;19,1;;;;;;
Cedro;5;35;7,0;10,6;13,3;15,0;15,8;;;;;;
Cedro;5;36;7,2;10,2;12,1;14,0;15,0;;;;;;
Cedro;5;37;8,7;13,1;16,1;18,3;19,9;;;;;;
Cedro;5;37;;15,2;;;;;;;;;
Cedro;5;38;10,3;;18,6;21,1;22,9;;;;;;
Cedro;5;39;9,7;13,8;16,8;18,8;20,4;;;;;;
Cedro;5;40;9,1;13,3;16,4;18,1;19,0;;;;;;
Cedro;6;41;8,3;12,2;14,7;16,5;57,2;;;;;;
Cedro;6;42;9,3;13,4;16,2;18,4;63,1;;;;;;
Cedro;6;43;8,8;12,1;14,6;16,1;55,6;;;;;;
Cedro;6;44;11,9;17,2;21,0;morta;morta;;;;;;
Cedro;6;45;7,1;10,1;12,6;14,1;47,4;;;;;;
Cedro;6;46;8,2;11,6;14,3;16,1;54,3;;;;;;
Cedro;6;47;10,7;16,0;morta;morta;morta;;;;;;
Cedro;6;48;8,4;12,0;14,5;16,0;55,6;;;;;;
