‚»cdÂ	÷ƒEä˜ûAäƒEä˜ûBÁ¤P;¨AÃ`ß0uÁè@ÁèEtermsÁèA ÁèDS1APÁèA ÁèDeth0ÁèA ÁèBA3ÁèA ÁèDfaceÁèA ÁèB0bÁèA ÁèB-1ÁèA ÁèB+7ÁèA ÁèC7usÁèA ÁèGRU-0107Áè@fƒ©(şËÂ	÷ƒEä˜ûAƒEä˜ûAD09
1Á#ÁƒEä˜ûBäƒ©(şËÁ#ÁƒEä˜ûBª
B 
Á#ÁƒEä˜ûAƒ©(şËÁ#ÁƒEä˜ûBª
C90
Á#ÁƒEä˜ûC”Q	ß0kÁè@ÁèDhourÁèA Áä7C019ÁèA ÁèCfanÁä7A Áä7B09ÁèA ÁèCrpmÁè@dƒ©(şËàEan
boÁ#ÁƒEä˜ûCH4Nƒ©(şËàC09
Á#ÁƒEä˜ûBdß0mÁè@ÁèDuserÁèA Áä7DabnoÁèA ÁèFloggedÁèA ÁèBinÁèA ÁèBatÁèA Áä7B09Áè@`ß0gÁè@ÁèDbeamÁèA ÁèB03ÁèA ÁèDlostÁè@