P5
40 24
255
HHFJIFIHJMKMJJKLNMLNMMNPNNONPPPPRRSRRSTTFHHHHHHJJHJHLLLNLLNNLLNLPPNRPRPRPRRPRTTTHHFHHFJHHJJJLLJLMLLMMNPNOOQNQQRSRRPQTUSUFIFIKHHHKKIMJNMMNLNOPMKQNRPPMSRRNTQTTTUUIIIHLILKMLMLMMNNMPPOMOOPRPMUQTTSPTSVTTTTLGIHJGLILJHNOLOKMMQLNROQNRNSPSTSSSUUTVSUKJGIHKHMHMKLONOLOMQPPNPPSPSORRURPVRRWSVSHKFMJHNGHNMJMMNOMLNOOPQMSPRQQPRTPTPVVVVWMHJMILHNLONKLPOOMQNNORPOOSUPTTSRRURTVWUVILIIKHHNINLKPLJRLPRQPQNPSPSRTPRTUTSUXWTVGKHIJINJLNNLMLPLMQOMLTPPSQQTSSUUSVTVWSTVMFHIHJKKHPNLJPOOQNRQMQPPOSSTQSQUSVURXRUWLHGOOJJNMPNMLNLPLRQQOTSROURSSSQWUSXRXXVVHLIJJNIOJNJPRKKQRQSNORPTRRPURRTRUTXUYXXVILLJJKLNIOPMONKSOMTOROUPPRSTSRVTXSWTSYVVGMLIOJNJMMLNPNPMNNPOORQSTPPVRTSUUSVUTXUWMMNJNMPLOPNQMOPROOPTPSRQRVTWWSTVTXWUXXWWMMMLLLOOLMNQMQNRRRPQUPPRWPURUVXWXTVYZUVZMIJKMNPKNNNMNQPPSMOQRUUOVUSTUVWSWVTVYXXVKINKMJOOKQQMOQQNROUNRQSQVRTRWRRXVUXUZYU[KKKMLLOMOMROPNQOPQQSSSVPTWVWTTWUT[YWU[YWJONMMOMOQMMQRPMUPQVQSQRTRWWTYTSYXWWVWYVXLNOKLMNQKSNQSMNRSSPROWUUWQTWTVUYSYWZ[WYYOLNKLMQKLSLRPPNUQSRUSRUQSTWSWTXWUWZU[VU]