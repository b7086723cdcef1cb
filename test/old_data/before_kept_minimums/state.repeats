’кН>}>­ЏVm'чк–ДEљав•…*Њѓ:шeґuЪµ‘ћд