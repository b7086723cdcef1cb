mЋсёєc»ю`«#џE§†ыч* +Єg<d3ДGГj