P5
40 24
255
IGIIJGJIILLLKKLKKNMOPPQMROOSOSQQRVTSSUSUIGIIGGIIKIMKKKKOKMOMMQMOOOQQQOQQQSQSSSSUGIGIGGIKIKIKKKKMOKMMPRRMOOOQRPTQRQTTVVTSIGHHIKLIHLLKOLOLLMPLOMNONROQOQRQPRSQRTVUHGIIIGMJILLJJLKOLOLPPNPQPOORRRSTQRSSTRRTIGJIILNMJKLJNNONPMMOPNORSRQRRUURRVSSTUSWGKHJKJKJLJLNKOPMMPNPNQNRSOPTSQVSUUUSTVTWIIKIJJJMNKMNONLMQNMOQORNRQQRRPSRUTVSTUTWIHHIJKMKKNLLOLLQMNQMMOQOSSPQTPUQQUTTUXTWKGJHKJMIIKNKLLNNNQQMNRROQTPSRRSVVSUSUSUXIKIJKNLLMONLONNNONNRPPSOSRSVTSVRTUUTTVUXILKIIMNJLOPMMNPNMOPRPSQRRRRURRWTSXVWVTVVLJJJIMNLLOLOOMLPONQRQPOQSQSRRUTRSXUXVTVWLKKJKKLMOLKMNQOPMQOOORQQTSRSRSRVTTXUYVUWLLMJMJMNKOOKNLPNONPQRPSRSQTRVSTWTVXWUVYVKIKKNKMOMPNQNQORSRQRPRQRUQSSSTTTVUUUZWWWJKJKLLLLLONNPNNRRPSOSSRPSVUVUSTUTXTXUWUYKNJMKKNMMMNMMQQQPRSOPQTQSTUUVTTTUUVUWUUWIMNKNKLNLOMMQMMQOOOQOQQRVSRTRTVUTVVYWUWZMMIKMLLOLMPMORPRNRSOPTRPSSQUTRVVUUXVZWVYKNJNNNLPQNOMROQOPRQRQTSTSSRTVTUUVWYUWYWZLLKNMNOPORNQPSPPSORPSUSQVSSVTVXVVVWVYYWZNKMLOLMPMNMQRNQOSORRSQSSUSVVTTTXYVWYXXZZLJNNLOMPOMRORNSPTQTQQSUQVRTTXUWUVVZWYYYY