// What travels forward along a wire.
import ./range { Finite }

// `commander` names the loop whose target this value serves. It's none for a value that no loop
// drives, such as a fixed limit.
pub data Signal { value: Finite, commander: Text? = none }
