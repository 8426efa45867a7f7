// The comic's last and widest panel.
import ../art/figure { Portrait }
import ../art/tableau { Tableau }
import ../story/epilogue { Epilogue }

pub view Finale(epilogue: Epilogue) {
  <section class="finale">
    <Tableau epilogue={epilogue}/>
    <header><h2>{epilogue.title}</h2><p>{epilogue.summary}</p></header>
    <ul class="fates">
      for fate in epilogue.fates {
        <li><Portrait person={fate.person} mood={fate.mood}/>{fate.words}</li>
      }
    </ul>
  </section>
}
